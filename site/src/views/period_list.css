.periods { gap: 0.6rem }
h2 { color: var(--tone-text) }
.total { font-size: 0.85rem; color: var(--muted-foreground) }
ul { margin: 0; padding: 0; list-style: none; outline: none }
li { display: flex; align-items: start; margin: 0; padding-block: 0.75rem; border-top: 1px solid var(--border) }
.about { display: grid; flex: 1; gap: 0.25rem; min-width: 0 }
.timing { font-size: 0.83rem; color: var(--muted-foreground) }
.timing :global(svg) { display: inline; width: 0.85rem; height: 0.85rem; margin-right: 0.3rem; vertical-align: -0.12em }
