.picker { display: grid; grid-template-columns: minmax(0, 1fr); gap: 0.75rem 2rem }

@media (min-width: 50rem) {
  .picker { grid-template-columns: 13rem minmax(0, 1fr) }
}

.scale { display: grid; align-content: start; gap: 0.2rem }
.presets { display: flex; flex-wrap: wrap; gap: 0.35rem }
.presets button { border-radius: 1rem }
.presets [aria-pressed="true"] { background: var(--primary); color: var(--primary-foreground) }

.holds { background: light-dark(#4f9c7c, #66b896) }
.needs_a_look { background: light-dark(#efc672, #c39a45) }
.needs_fixing { background: light-dark(#cf2f3c, #f4717a) }

/* The strip is inset by half a thumb, which is as far as the thumb's center can go. */
.slider { --thumb: 1.4rem; position: relative; display: grid; align-items: center; height: 2.3rem }
.strip { position: absolute; inset-inline: calc(var(--thumb) / 2 - 0.3%); display: flex; height: 0.6rem; overflow: hidden; border-radius: 1rem }
.slider input { position: relative; width: 100%; height: 100%; margin: 0; appearance: none; background: none; cursor: grab }
.slider input::-webkit-slider-runnable-track { height: var(--thumb); background: none }
.slider input::-moz-range-track { background: none }
.slider input::-moz-range-progress { background: none }

.slider input::-webkit-slider-thumb {
  appearance: none;
  box-sizing: border-box;
  width: var(--thumb);
  height: var(--thumb);
  margin: 0;
  border: 0.4rem solid var(--foreground);
  border-radius: 50%;
  background: none;
  box-shadow: none;
}

.slider input::-moz-range-thumb {
  box-sizing: border-box;
  width: var(--thumb);
  height: var(--thumb);
  border: 0.4rem solid var(--foreground);
  border-radius: 50%;
  background: none;
}

.outlook { display: flex; flex-wrap: wrap; gap: 0.1rem 1.1rem; margin: 0; padding: 0; font-size: 0.8rem; color: var(--muted-foreground) }
.outlook li { display: flex; align-items: center; gap: 0.35rem; margin: 0 }
.outlook i { flex: none; width: 0.6rem; height: 0.6rem; border-radius: 50% }
