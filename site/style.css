@import "stet/look";

@palette { color: #24594f; gray: warm }

:root {
  --radius: 0.6rem;
  --font-heading: "Iowan Old Style", "Palatino Linotype", Palatino, Charter, Georgia, "Liberation Serif", serif;
  --glide: 160ms ease-out;
}

@media (prefers-reduced-motion: reduce) {
  :root { --glide: 0s }
}

@media screen {
  html, body { background: light-dark(#f6f2ea, #151412) }
}

/* Each allowance has a color wherever it's shown, and a parent has that of their reserved days. */
.tone-before_birth { --tone: light-dark(#a470b4, #bf92cd); --tone-text: light-dark(#7b4690, #d4b0e0) }
.tone-mother { --tone: light-dark(#d8705a, #e58a74); --tone-text: light-dark(#a6412b, #f3ad9c) }
.tone-partner { --tone: light-dark(#3f80b8, #65a3d8); --tone-text: light-dark(#245f92, #9ac6ec) }
.tone-shared { --tone: light-dark(#4f9c7c, #66b896); --tone-text: light-dark(#256b4f, #93d5b9) }
.tone-unpaid { --tone: light-dark(#8a847a, #938d83); --tone-text: var(--muted-foreground) }

p { margin: 0 }

.page { max-width: 78rem; margin: 0 auto; padding: 1.25rem clamp(0.75rem, 3vw, 2rem) 4rem }

.panel {
  overflow-wrap: break-word;
  display: grid;
  grid-template-columns: minmax(0, 1fr);
  align-content: start;
  gap: 1rem;
  padding: clamp(0.9rem, 2vw, 1.4rem);
  border: 1px solid var(--border);
  border-radius: 1rem;
  background: var(--card);
}

.panel > header { display: flex; flex-wrap: wrap; align-items: center; justify-content: space-between; gap: 0.25rem 1rem }
.panel h2 { margin: 0; font: 600 1.35rem var(--font-heading); overflow-wrap: anywhere }

.panel > header .row { --gap: 0.5rem 1.25rem }
:is(.panel, .paper) :is(tr, th, td) { --row-background: transparent; background: none }

.panels { display: grid; grid-template-columns: repeat(auto-fit, minmax(min(20rem, 100%), 1fr)); gap: 1rem }
.step { padding: 0; display: grid; grid-template-columns: minmax(0, 1fr); gap: 1rem }

button.add { height: auto; border: 1px dashed var(--tone); background: none; box-shadow: none; color: var(--tone-text); white-space: normal; overflow-wrap: anywhere }
button.add:hover { background: var(--muted) }

.costs { display: flex; flex-wrap: wrap; gap: 0.3rem }

.cost {
  padding: 0.1rem 0.55rem;
  border-radius: 1rem;
  background: color-mix(in srgb, var(--tone) 16%, transparent);
  color: var(--tone-text);
  font-size: 0.8rem;
  font-weight: 600;
  white-space: nowrap;
}

.must-fix { --flag: light-dark(#cf2f3c, #f4717a); --flag-soft: var(--destructive-soft); --flag-text: var(--destructive) }
.heads-up { --flag: light-dark(#e6a82e, #e9b650); --flag-soft: var(--warning-soft); --flag-text: var(--warning) }
.findings { display: grid; gap: 0.5rem; margin: 0; padding: 0 }

.date-field { display: grid; align-content: start; gap: 0.3rem }
.next { justify-self: end }

.steps { counter-reset: step; gap: 0.25rem 1.75rem; margin-bottom: 1rem }
.steps [role="tab"] { gap: 0.5rem; height: auto; padding-block: 0.6rem; font-size: 0.95rem }

.steps [role="tab"]::before {
  counter-increment: step;
  content: counter(step) / "";
  display: grid;
  flex: none;
  place-items: center;
  width: 1.5rem;
  height: 1.5rem;
  border: 1px solid var(--input);
  border-radius: 50%;
  font-size: 0.8rem;
}

.steps [aria-selected="true"]::before { border-color: transparent; background: var(--primary); color: var(--primary-foreground) }

@media (max-width: 44rem) {
  .steps { gap: 0.25rem }
  .steps [role="tab"] { flex: 1; flex-direction: column; justify-content: start; gap: 0.2rem; font-size: 0.78rem; white-space: normal }
}

@media print {
  html, body { background: white }
  .no-print, .steps, .next { display: none !important }
  .page { max-width: none; padding: 0 }
}
