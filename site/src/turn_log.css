.turn-log { display: block; columns: 20rem; column-gap: 2rem }
.turn-log li { break-inside: avoid; padding-block: 0.35rem; border: 0 }
.turn-log .turn-number { flex: none; width: 2ch; text-align: end; white-space: nowrap; font-variant-numeric: tabular-nums }
.turn-log .effect { white-space: normal }
