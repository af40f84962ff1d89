.allowances {
  display: grid;
  grid-template-columns: repeat(4, minmax(0, 1fr));
  gap: 1.25rem 2rem;
  margin: 0;
  padding: 0;
  list-style: none;
}

@media (max-width: 50rem) {
  .allowances { grid-template-columns: repeat(2, minmax(0, 1fr)); column-gap: 1rem }
}

.allowance { display: grid; overflow-wrap: anywhere; gap: 0.3rem; align-content: start }
h3 { font: 600 0.85rem var(--font-sans); color: var(--tone-text) }
.left { color: var(--muted-foreground) }
.left strong { font: 600 1.45rem var(--font-heading); color: var(--foreground) }
.used { font-size: 0.8rem; color: var(--muted-foreground) }

/* The mask cuts the meter into a block for each week. */
.meter {
  height: 0.7rem;
  background: color-mix(in srgb, var(--tone) 20%, transparent);
  mask: repeating-linear-gradient(to right, transparent 0 2px, black 2px calc(100% / var(--weeks)));
}

.meter div { height: 100%; background: var(--tone); transition: width var(--glide) }
