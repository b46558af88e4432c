.join-form { align-items: start; width: auto; margin: 0 }
.join-form input { width: 10rem }

.game-cards { display: grid; grid-template-columns: repeat(auto-fill, minmax(min(19rem, 100%), 1fr)); gap: 1rem; padding: 0; list-style: none }
.game-cards li { display: grid; margin: 0 }
.card { display: grid; align-content: space-between; gap: 0.6rem; padding: 0.8rem; color: inherit; text-decoration: none }
.card > * { margin: 0 }
.card:hover { border-color: var(--primary) }
.own-turn { border-color: var(--gold); box-shadow: 0 0 0 2px var(--gold) }
h2 { font-size: 1.15rem; overflow-wrap: anywhere }
.game-status { display: flex; flex-wrap: wrap; align-items: center; gap: 0.5rem }
.game-status .badge { flex: initial; white-space: normal }
.faces { display: flex; gap: 0.25rem }

.no-games .empty { margin: 0; padding-block: 1.25rem 0; border: 0; font-size: 1.05rem }
