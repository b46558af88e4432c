hgroup { gap: 0 }
.running-totals { justify-content: center; margin-top: 1.25rem; font-size: 1.15rem }
output { font-weight: 800; font-variant-numeric: tabular-nums }
header .primary { flex-basis: auto; max-width: 100%; white-space: normal }
