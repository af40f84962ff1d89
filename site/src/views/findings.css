.checks { gap: 0.6rem }

.finding {
  display: flex;
  gap: 0.6rem;
  margin: 0;
  padding: 0.7rem 0.8rem;
  border-radius: var(--radius);
  background: var(--flag-soft);
  font-size: 0.85rem;
}

.finding > :global(svg) { flex: none; width: 1.1rem; height: 1.1rem; margin-top: 0.1rem; color: var(--flag-text) }
.finding > div { display: grid; flex: 1; gap: 0.15rem; justify-items: start; overflow-wrap: anywhere }
strong { font-size: 0.92rem; color: var(--flag-text) }
