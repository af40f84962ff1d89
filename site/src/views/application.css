.facts { display: grid; grid-template-columns: repeat(auto-fit, minmax(11rem, 1fr)); gap: 1rem; margin: 0 }
.facts div { display: block }
dt { font-size: 0.8rem; color: var(--muted-foreground) }
dd { margin: 0; font-weight: 600 }
dd small { font-weight: 400 }
