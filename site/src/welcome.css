.welcome { display: grid; grid-template-columns: minmax(0, 1fr) 21rem; align-items: start; gap: 1.5rem 2rem }
hgroup { grid-column: 1 / -1; max-width: 44rem }
h1 { color: var(--primary-text); font-size: clamp(1.9rem, 5vw, 3rem) }
hgroup > p { font-size: 1.1rem }
.alert { margin-top: 0.75rem }

@media (width < 56rem) {
  .welcome { grid-template-columns: minmax(0, 1fr) }
  .sample { order: 1 }
}
