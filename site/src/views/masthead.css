.masthead { display: flex; flex-wrap: wrap; align-items: center; gap: 0.5rem 0.9rem; margin-bottom: 1rem; outline: none }
.masthead hgroup { flex: 1 1 14rem }
.masthead h1 { font-size: 1.7rem; line-height: 1.1 }
.masthead p { font-size: 0.85rem }

.toolbar { display: flex; flex-wrap: wrap; align-items: center; gap: 0.25rem }

.logo {
  display: grid;
  place-items: center;
  width: 2.9rem;
  height: 2.9rem;
  border-radius: 50%;
  background: var(--primary);
  color: var(--primary-foreground);
}

.logo :global(svg) { width: 1.7rem; height: 1.7rem }

.unreadable { margin-bottom: 0.5rem }

.example {
  display: flex;
  align-items: center;
  justify-content: space-between;
  gap: 1rem;
  margin-bottom: 0.5rem;
  padding: 0.5rem 0.5rem 0.5rem 1rem;
  border-radius: var(--radius);
  background: color-mix(in srgb, var(--primary-text) 11%, transparent);
}

.example button { flex: none }
