h2 { margin: 0 }
nav { width: auto; --gap: 0.4rem }
nav [aria-current] { border-color: var(--primary); font-weight: 700 }
.scoreboard :global(.rider) { max-width: calc(2.5rem + min(20rem, 22vw)) }
.scoreboard :global(.rider b) { min-width: 0 }
.sum { font-size: 1.2rem }
.scoreboard :global(td) { vertical-align: middle }
.scoreboard :global(th) { white-space: normal }

/* On a narrow screen, a rider's name gets a line of its own, and their figures stay in columns under it. */
@media (width < 56rem) {
  .scoreboard :global(:is(table, thead, tbody)) { display: block }
  .scoreboard :global(tr) {
    display: grid;
    grid-template-columns: 1.6fr 1.25fr 1.15fr repeat(var(--rides), 1fr);
    align-items: baseline;
    padding: 0.4rem 0.25rem;
    border-bottom: 1px solid var(--border);
    background: var(--row-background);
  }
  .scoreboard :global(:is(th, td)) {
    min-width: 0;
    height: auto;
    padding: 0;
    border: 0;
    background: none;
    box-shadow: none;
    text-align: center;
    white-space: normal;
  }
  /* The spacing puts each word on its own line, so that the headings don't run together. */
  .scoreboard :global(th) { align-self: end; font-size: 0.75rem; word-spacing: 100vw }
  .scoreboard :global(:is(th, td):first-child) { grid-column: 1 / -1; text-align: start }
  .scoreboard :global(.rider) { display: flex; max-width: none }
  .scoreboard :global(.rank) { gap: 0.2rem }
}

/* In a wide font, a sum of three digits would otherwise break in two. */
@media (width < 24rem) {
  .scoreboard :global(th) { font-size: 0.65rem }
  .sum { font-size: 1rem }
  .scoreboard :global(.rank) { gap: 0.1rem; font-size: 0.8rem }
}
