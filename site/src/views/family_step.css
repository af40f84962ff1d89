.born { display: grid; gap: 0.5rem; padding-top: 1rem; border-top: 1px solid var(--border) }
.parent { outline: none }
.parent h2 { color: var(--tone-text) }

.job {
  position: relative;
  display: grid;
  grid-template-columns: minmax(0, 1fr) 6.5rem;
  gap: 0.7rem;
  padding: 0.8rem;
  border-radius: var(--radius);
  background: color-mix(in srgb, var(--tone) 9%, transparent);
}

.job input { width: 100%; background: var(--card) }
.job button { position: absolute; top: 0.35rem; right: 0.5rem }
.employer { grid-column: 1 / -1 }
