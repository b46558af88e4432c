.turn-bar { display: flex; flex-wrap: wrap; justify-content: space-between; align-items: end; gap: 0.6rem 1.5rem }
hgroup { gap: 0 }
.badge { font-size: 0.95rem; font-variant-numeric: tabular-nums }
