.board {
  container-type: inline-size;
  position: relative;
  border: 1px solid var(--border);
  border-radius: var(--radius);
  background: var(--card);
  overflow: hidden;
}

/* The picture */

.scene {
  position: relative;
  aspect-ratio: 1260 / calc(340 * var(--stretch));
  background:
    radial-gradient(circle at 79% 34%, light-dark(#fffbe8, #f6e7c8) 0 2.6%, light-dark(#fff3c477, #f6e7c822) 2.7%, #0000 11%),
    var(--sky);
}
.lots, .rails { position: absolute; inset: 0; width: 100%; height: 100% }
.lot { position: relative; min-height: 0; padding-top: 2rem }
.pin {
  position: absolute;
  inset: 0.4rem 0.15rem auto;
  display: flex;
  justify-content: center;
  align-items: center;
  gap: 0.25rem;
  padding: 0.15rem 0.3rem;
  border-radius: 1rem;
  color: #fff;
  background: var(--seat);
  font-size: 0.78rem;
  font-weight: 700;
  animation: land 0.4s ease-out;
}
.pin > :global(svg) { flex: none }
.pin:has(:global(.name-number)) > :global(svg) { display: none }

.rails path { fill: none; vector-effect: non-scaling-stroke; transition: d 0.3s }
.rails .station { fill: var(--street) }
.trestle { stroke: light-dark(#9c241c, #ff9186); stroke-width: calc(var(--gauge) / 4); opacity: 0.45 }
.casing { stroke: light-dark(#fff, #12163a); stroke-width: calc(var(--gauge) * 1.7) }
.laid { stroke: var(--rail); stroke-width: var(--gauge) }
.tried { stroke: var(--gold); stroke-width: var(--gauge) }
.empty-place { stroke: light-dark(#2c2f4f, #fff); stroke-width: calc(var(--gauge) * 0.45); stroke-dasharray: var(--gauge); opacity: 0.75 }

.thumbnail { border: 0 }
.thumbnail > .scene { --stretch: 1.05; --gauge: 3px }
.thumbnail .lot { padding-top: 0.4rem }

/* The street */

.street { position: relative; margin-top: -1px; padding-block: 0.4rem 0.5rem; color: #fff; background: var(--street) }
.address { display: grid; justify-items: center; align-content: space-between; gap: 0.3rem }
.address p { margin: 0; padding-inline: 0.2rem; font-size: 0.72rem; line-height: 1.2; text-align: center; overflow-wrap: anywhere }
.address b { opacity: 0.65 }
.placed, .vacant { width: min(3.6rem, 90%); height: 1.4rem; border-radius: 0.4rem }
.vacant { border: 1px dashed #ffffff55 }
.placed {
  display: flex;
  justify-content: center;
  align-items: center;
  gap: 0.2rem;
  background: var(--seat);
  font-size: 0.8rem;
  font-weight: 700;
  animation: land 0.4s ease-out;
}
.placed > :global(svg) { width: 1.4rem }

/* The chart */

.chart { height: 7.5rem; margin: 0; padding: 1.8rem 0 0; list-style: none }
.chart li { display: flex; flex-direction: column; justify-content: end; align-items: center; min-height: 0; margin: 0 }
.chart .axis { justify-content: center; color: var(--muted-foreground); font-size: 0.75rem }
.axis span { writing-mode: vertical-rl; rotate: 180deg; letter-spacing: 0.1em; text-transform: uppercase }
.reading { position: relative; white-space: nowrap; font-size: 1.1rem; font-variant-numeric: tabular-nums }
.reading small { position: absolute; inset: auto auto 0.2rem 100%; padding-left: 0.35rem; color: var(--piece-color); font-size: 0.85rem; font-weight: 700 }
.bar { flex: none; width: 62%; border-radius: 0.3rem 0.3rem 0 0; background: light-dark(#b9bfd9, #4a5080); transition: height 0.3s }
.at-office .bar { background: var(--seat) }
.stalled { color: var(--destructive); background: color-mix(in srgb, var(--destructive) 15%, transparent) }

@keyframes land { from { translate: 0 -1rem; opacity: 0 } }

@container (width < 52rem) {
  .address p span, .pin :global(.name-stem), .placed > :global(svg), .reading small { display: none }
  .pin { gap: 0; padding-inline: 0; line-height: 1.15 }
  .pin :global(.name-number) { white-space: nowrap }
  .chart { height: 6rem }
  .chart .axis { font-size: 0.6rem }
}

@media (prefers-reduced-motion: reduce) {
  .pin, .placed, .bar, .rails path { animation: none; transition: none }
}
