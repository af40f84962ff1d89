/* Its top stays still, so that the fields don't jump as the preview grows. */
.editor { width: min(35rem, 100vw - 1.5rem); max-width: none; max-height: 90dvh; margin-block: 7dvh auto }
h2 { font: 600 1.35rem var(--font-heading) }
.segmented { display: flex; width: 100% }
.segmented button { flex: 1; height: auto; white-space: normal; overflow-wrap: anywhere }
.kinds { display: grid; gap: 0.35rem }
.pair { display: grid; grid-template-columns: repeat(auto-fill, minmax(13rem, 1fr)); gap: 1rem }

.pair[hidden] { display: none }
.pair > .segmented, .pair > small { align-self: end }
.leader { grid-column: 1 / -1; min-width: 0 }
.leader select { width: 100%; min-width: 0 }

.count { display: grid; grid-template-columns: minmax(0, 7fr) minmax(0, 8fr); gap: 0.375rem }
.count > span { grid-column: 1 / -1; font-weight: 500 }
.input input { width: 100%; min-width: 0 }

.share { display: flex; flex-wrap: wrap; align-items: center; gap: 0.375rem 0.2rem }
.share label { flex-basis: 100% }
.share .input { width: 5.5rem; margin-right: 0.5rem }

.preview {
  display: grid;
  align-content: center;
  gap: 0.35rem;
  min-height: 5rem;
  padding: 0.75rem 1rem;
  border-radius: var(--radius);
  background: var(--muted);
}

.fit { margin-right: auto; color: var(--primary-text) }
.knock-on { font-size: 0.85rem; color: var(--muted-foreground) }
.caused { font-size: 0.85rem; color: var(--flag-text) }
