.total { font-size: 1.2rem }
.standings :global(td) { vertical-align: middle; white-space: normal }

@media (width < 40rem) { .standings :global(tbody tr) { padding-inline: 0.75rem } }
