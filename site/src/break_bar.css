.break-bar { display: flex; justify-content: space-between; align-items: center; gap: 1rem; padding: 0.8rem 1.1rem }
.break-bar > :last-child { flex: none; margin: 0 }
.awaited { border-color: var(--gold); box-shadow: 0 0 0 2px var(--gold) }
h2 { margin: 0; font-size: 1.15rem }
p { margin: 0.2rem 0 0; color: var(--muted-foreground) }
