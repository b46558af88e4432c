.turn-log { display: block; columns: 20rem; column-gap: 2rem }
.turn-log li { break-inside: avoid; padding-block: 0.35rem; border: 0 }
