.picker { display: grid; grid-template-columns: minmax(0, 1fr); gap: 0.75rem 2rem }

@media (min-width: 50rem) {
  .picker { grid-template-columns: 13rem minmax(0, 1fr) }
}

.scale { display: grid; align-content: start; gap: 0.2rem }
.presets { display: flex; flex-wrap: wrap; gap: 0.35rem }
.presets button { border-radius: 1rem }
.presets [aria-pressed="true"] { background: var(--primary); color: var(--primary-foreground) }
