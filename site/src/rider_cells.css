.rider, .rank { display: inline-flex; align-items: center; gap: 0.5rem }
.leader { font-weight: 700 }
:global(tr):has(.leader) { --row-background: color-mix(in srgb, var(--gold) 18%, var(--card)) }
