.game-table { display: grid; gap: 0.75rem; grid-template-columns: minmax(0, 1fr) }

/* The buttons over the board's columns */

.tower-buttons { position: absolute; inset: 0 }
.tower-buttons button { position: relative; height: 100%; border-radius: 0.5rem; background: none; cursor: pointer; outline-offset: -3px }
.tower-buttons button:disabled { cursor: default }

/* This veils the tower's part of the picture, and leaves the chart clear. */
.refused::before {
  content: "✕" / "";
  position: absolute;
  inset: 0 0 auto;
  display: grid;
  place-content: end center;
  aspect-ratio: 100 / calc(340 * var(--stretch));
  color: var(--destructive);
  background: color-mix(in srgb, var(--card) 50%, transparent);
  font-size: 1.2rem;
  font-weight: 700;
}
@media (hover: hover) {
  .tower-buttons button:enabled:hover { background-color: #ffc93c26 }
}
.tower-buttons [aria-pressed=true] { background-color: #ffc93c26 }
.tower-buttons [aria-pressed=true]::after { content: ""; position: absolute; inset: 0; border: 3px solid var(--gold); border-radius: inherit }

/* The rider's offices, hand and decision */

.controls {
  display: grid;
  grid-template-columns: 16rem minmax(0, 1fr) 16rem;
  align-items: center;
  gap: 0.9rem 1.5rem;
  padding: 0.8rem 1.1rem;
  border: 1px solid var(--border);
  border-radius: var(--radius);
  background: var(--card);
}
.own-turn { border-color: var(--gold); box-shadow: 0 0 0 2px var(--gold) }

.own-offices { display: grid; grid-template-columns: 1fr; gap: 0.25rem; margin: 0 }
.own-offices div { display: flex; justify-content: space-between; align-items: center; gap: 0.5rem }
.own-offices dt { display: flex; align-items: center; gap: 0.4rem; color: inherit }
.own-offices dd { flex: none; margin: 0; font-weight: 700; font-variant-numeric: tabular-nums }
.own-offices .total { padding-top: 0.25rem; border-top: 2px solid var(--seat); font-weight: 700 }
.total dd { font-size: 1.4rem; line-height: 1.1 }

.hand-area { display: grid; gap: 0.3rem; text-align: center }
.hand { display: flex; justify-content: center; gap: 0.6rem }
.piece-card {
  position: relative;
  display: grid;
  flex: 0 1 5.8rem;
  justify-items: center;
  gap: 0.1rem;
  min-width: 0;
  padding: 0.4rem 0.2rem;
  border: 2px solid color-mix(in srgb, var(--piece-color) 45%, transparent);
  border-radius: 0.6rem;
  color: var(--piece-color);
  background: color-mix(in srgb, var(--piece-color) 7%, var(--card));
  text-align: center;
  cursor: pointer;
  transition: translate 0.15s;
}
.piece-card:hover { border-color: var(--piece-color) }
.piece-card[aria-pressed=true] { translate: 0 -0.25rem; color: var(--card); background: var(--piece-color) }
.piece-card b { font-size: 1.2rem; line-height: 1.2 }
.piece-card span { font-size: 0.8rem; font-weight: 600; line-height: 1.1 }
.piece-card > :global(svg) { width: 2.8rem; height: 1.9rem }
.piece-card small {
  position: absolute;
  inset: -0.55rem -0.4rem auto auto;
  padding: 0 0.4rem;
  border-radius: 1rem;
  color: var(--background);
  background: var(--foreground);
  white-space: nowrap;
  font-weight: 700;
}

.decision { display: grid; gap: 0.4rem }
.advice { display: grid; align-content: center; min-height: 3em; margin: 0 }

@media (width < 56rem) {
  .controls { grid-template-columns: minmax(0, 1fr); padding: 1rem 0.8rem 0.8rem }
  .own-offices { order: 1 }
  .hand { gap: 0.4rem }
}
