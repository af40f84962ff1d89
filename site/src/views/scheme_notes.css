.sample { margin-right: 0.5rem; border-radius: 1rem; background: light-dark(#fbe7b5, #453612); color: light-dark(#6b4700, #f3cf7e) }
.scheme { display: grid; gap: 1rem; width: min(46rem, 100vw - 1.5rem); max-width: none }
.scheme > * { margin: 0 }
.scheme button { justify-self: end }
h2 { font: 600 1.35rem var(--font-heading); outline: none }
dl { display: grid; grid-template-columns: repeat(auto-fit, minmax(11rem, 1fr)); gap: 1rem }
dl div { display: block; padding-top: 0.5rem; border-top: 4px solid var(--tone) }
dt { font-weight: 600; color: var(--tone-text) }
dd { margin: 0 }
