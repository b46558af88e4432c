@import "stet/look";

/* The build works out the page's colors from this one, which is the coaster's red. */
@palette { color: #d6362b; gray: warm }

:root {
  --radius: 0.75rem;
  --font-heading: ui-rounded, "Avenir Next", "Trebuchet MS", system-ui, sans-serif;
  --sky: linear-gradient(light-dark(#bfe0f5, #12163a), light-dark(#ffeccf, #4b2c58) 70%, light-dark(#ffd3a8, #9a4d4b));
  --street: light-dark(#2c2f4f, #15162b);
  --rail: light-dark(#d6362b, #ff6a5c);
  --gold: light-dark(#f0a91d, #d9961a);
  --climb: light-dark(#0b7285, #5fd0e2);
  --drop: light-dark(#c2410c, #ff9f66);
}

h1, h2, .brand { font-weight: 800; letter-spacing: -0.015em }
@media (width < 24rem) { .brand { font-size: 0.9rem; line-height: 1.1 } }
main { overflow-wrap: anywhere }
table { overflow-wrap: break-word }

/* A data table keeps each cell on one line, so a column that has names in it needs this class. */
td.names { min-width: 9rem; white-space: normal; overflow-wrap: anywhere }
.account-link { display: flex; align-items: center; gap: 0.5rem; color: inherit; text-decoration: none }

.sign-in { width: 100%; max-width: 24rem; margin-inline: auto }
.signed-out { visibility: hidden }
.sign-in-again { width: 26rem; border: 0; background: none; box-shadow: none }
.sign-in-again[open] { display: grid; gap: 1rem }
.sign-in-again > .row { order: -1 }
.sign-in-again::backdrop { background: var(--background) }
fieldset[name=code] { display: contents }

/* Each seat has a color, which is dark enough for white letters. */
.seat-0 { --seat: #1d6fd6 }
.seat-1 { --seat: #8039c9 }
.seat-2 { --seat: #23823c }
.seat-3 { --seat: #b85c00 }
.seat-4 { --seat: #0b7c85 }
.seat-5 { --seat: #c4267d }
.rider-badge { flex: none; color: #fff; background: var(--seat) }

/* The board has a narrow column for the station, and then one for each tower. When it's narrow,
   its picture is stretched to be taller. */
.board > * { --stretch: 0.92; --gauge: 6px }
@container (width < 52rem) { .board > * { --stretch: 1.3; --gauge: 5px } }
@container (width < 30rem) { .board > * { --stretch: 1.7; --gauge: 4px } }
.by-tower { display: grid; grid-template-columns: 0.6fr repeat(12, minmax(0, 1fr)) }
.by-tower > * { min-width: 0 }

.slower { --piece-color: var(--climb) }
.faster { --piece-color: var(--drop) }
.level { --piece-color: var(--muted-foreground) }
.piece-shape { fill: none; stroke: currentColor; stroke-width: 4; stroke-linecap: round }
.list > li:has(> .rider-badge) { align-items: center; gap: 0.6rem }

.seat-chips { display: flex; flex-wrap: wrap; gap: 0.4rem; margin: 0; padding: 0; list-style: none }
.seat-chips li {
  display: flex;
  align-items: center;
  gap: 0.4rem;
  margin: 0;
  padding: 0.15rem 0.7rem 0.15rem 0.15rem;
  border: 2px solid var(--border);
  border-radius: 2rem;
  background: var(--card);
}
.seat-chips b { max-width: 7rem; font-weight: 600 }
.seat-chips .rider-badge { width: 1.7rem; height: 1.7rem }
.seat-chips [aria-current] { border-color: var(--seat); color: #fff; background: var(--seat) }
