.rider, .rank { display: inline-flex; align-items: center; gap: 0.5rem }
.winner { font-weight: 700 }
.total { font-size: 1.2rem }
.standings :global(tr):has(.winner) { --row-background: color-mix(in srgb, var(--gold) 18%, var(--card)) }
.standings :global(td) { vertical-align: middle; white-space: normal }

@media (width < 40rem) { .standings :global(tbody tr) { padding-inline: 0.75rem } }
