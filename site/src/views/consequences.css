.cell { display: grid; gap: 0.1rem; padding-block: 0.3rem }
.cell strong { color: var(--tone-text) }
.movement { display: flex; align-items: center; gap: 0.3rem; font-size: 0.85rem; white-space: normal }
.was { color: var(--muted-foreground) }
.novelty { margin-top: 0.2rem; padding: 0.05rem 0.5rem; border-radius: 1rem; background: var(--card); font-size: 0.78rem; font-weight: 600 }
