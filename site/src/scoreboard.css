h2 { margin: 0 }
nav { width: auto; --gap: 0.4rem }
nav [aria-current] { border-color: var(--primary); font-weight: 700 }
.rider, .rank { display: inline-flex; align-items: center; gap: 0.5rem }
.rider b { max-width: min(20rem, 22vw) }
.leader { font-weight: 700 }
.sum { font-size: 1.2rem }
.scoreboard :global(tr):has(.leader) { --row-background: color-mix(in srgb, var(--gold) 18%, var(--card)) }
.scoreboard :global(td) { vertical-align: middle }
