.timeline { --names: 4.75rem; --bar: 3.3rem; --step: 3.6rem; --above-lane: 0rem; overflow-x: clip }
.track { position: relative; margin-left: var(--names); padding-block: 3.2rem 0.5rem }

.month {
  position: absolute;
  top: 0;
  bottom: 0;
  padding-left: 0.35rem;
  border-left: 1px solid var(--border);
  font-size: 0.75rem;
  color: var(--muted-foreground);
  white-space: nowrap;
}

.flag {
  position: absolute;
  top: 3.2rem;
  bottom: 0;
  min-width: 3px;
  border-bottom: 0.35rem solid var(--flag);
  background: color-mix(in srgb, var(--flag) 20%, transparent);
}

/* The pointer goes through a lane, to the flags behind it. */
.lane { pointer-events: none; position: relative; height: calc(var(--rows) * var(--step) + 0.9rem) }

.lane h3 {
  position: absolute;
  top: 1.5rem;
  right: 100%;
  width: var(--names);
  padding-right: 0.4rem;
  overflow: hidden;
  font: 600 0.9rem var(--font-sans);
  color: var(--tone-text);
  text-overflow: ellipsis;
  white-space: nowrap;
}

.bar {
  position: absolute;
  top: calc(var(--row) * var(--step) + 0.45rem);
  height: var(--bar);
  min-width: 4px;
  pointer-events: auto;
  transition: left var(--glide), width var(--glide), top var(--glide);
}

.bar.dashed { min-width: 0.9rem }
.dashed .face { border: 1.5px dashed var(--muted-foreground); background: none }
.starved .face { border-color: var(--destructive) }

.face {
  position: absolute;
  inset: 0 1px;
  overflow: hidden;
  container-type: inline-size;
  border-radius: 0.4rem;
  background: color-mix(in srgb, var(--tone) 17%, var(--card));
}

.label {
  display: flex;
  align-items: center;
  gap: 0.3rem;
  height: 1.6rem;
  padding-inline: 0.45rem;
  font-size: 0.78rem;
  font-weight: 600;
  color: var(--tone-text);
  white-space: nowrap;
}

.label span { overflow: hidden; text-overflow: ellipsis }
.label :global(svg), .legend :global(svg) { flex: none; width: 0.85rem; height: 0.85rem }

/* A narrow bar gives up its length first, then its icon, and its percentage last. */
@container (max-width: 5.6rem) {
  .label .length { display: none }
}

@container (max-width: 6.5rem) {
  .label:has(:global(.while-paid)) > :global(svg):first-child { display: none }
}

@container (max-width: 4.2rem) {
  .label.part-time { justify-content: center; padding-inline: 0 }
  .label.part-time :global(svg) { display: none }
}

@container (max-width: 2rem) {
  .label { display: none }
}

.stripe { position: absolute; bottom: 0; height: max(2px, calc(var(--share) * 0.017rem)); background: var(--tone) }
.tone-unpaid { background: repeating-linear-gradient(135deg, var(--tone) 0 2px, transparent 2px 5px) }

/* An arrow runs between the middles of two bars, with a dot on the one that's followed. */
.arrow {
  --between: calc(0.9rem + var(--above-lane));
  position: absolute;
  top: calc(3.65rem + var(--above-lane) + var(--bar) / 2 + var(--row) * var(--step) + var(--lane) * var(--between));
  height: calc(var(--rows) * var(--step) + var(--lanes) * var(--between));
  border: 0 solid currentColor;
  border-width: 0 0 1px 1px;
  pointer-events: none;
  transition: left var(--glide), width var(--glide);
}

.arrow.rising { scale: 1 -1 }
.arrow::before, .arrow::after { content: ""; position: absolute; background: currentColor }
.arrow::before { top: -3px; left: -5px; width: 7px; height: 7px; border-radius: 50% }
.arrow::after { bottom: -5px; left: 100%; width: 7px; height: 9px; clip-path: polygon(0 0, 100% 50%, 0 100%) }

.outline { position: absolute; bottom: 0; height: 0.45rem }
.outline, .swatch.planned { border: 1.5px solid var(--tone, currentColor); border-top: 0; border-radius: 0 0 0.3rem 0.3rem }
.swatch.planned { height: 0.45rem }

/* The markers start below the months' names, so that no line crosses one. */
.marker { position: absolute; top: 2.8rem; bottom: 0; pointer-events: none; transition: left var(--glide) }
.marker.birth { margin-left: -1px; border-left: 2px solid var(--foreground) }
.marker.due { top: 3rem; border-left: 1.5px dashed var(--muted-foreground) }

.marker span {
  position: absolute;
  bottom: 100%;
  left: -1.05rem;
  display: flex;
  align-items: center;
  gap: 0.3rem;
  height: 1.5rem;
  padding-inline: 0.5rem 0.7rem;
  border-radius: 1rem;
  background: var(--foreground);
  color: var(--card);
  font-size: 0.78rem;
  font-weight: 600;
  white-space: nowrap;
}

.legend { display: flex; flex-wrap: wrap; gap: 0.2rem 1rem; margin: 0; padding: 0; font-size: 0.8rem; color: var(--muted-foreground) }
.legend li { display: flex; align-items: center; gap: 0.3rem; margin: 0 }
.swatch { width: 1.1rem; height: 0.7rem; border-radius: 2px }

/* A phone still shows the whole year, with the names above their lanes and every third month. */
@media (max-width: 62rem) {
  .month:not(:nth-child(3n + 1)) { display: none }
}

@media (max-width: 44rem) {
  .timeline { --names: 0rem; --above-lane: 1.1rem }
  .lane { margin-top: var(--above-lane) }
  .lane h3 { z-index: 1; top: -0.9rem; right: 0; width: auto; max-width: 60%; padding: 0 0.3rem; background: var(--card) }
}
