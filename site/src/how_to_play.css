.steps { display: grid; grid-template-columns: repeat(auto-fit, minmax(14rem, 1fr)); gap: 1.25rem 2rem; padding: 0.6rem 0 0; list-style: none }
li { display: grid; grid-template-columns: auto 1fr; align-content: start; align-items: center; gap: 0.3rem 0.5rem; margin: 0 }
li > :global(svg) { width: 1.4rem; height: 1.4rem; color: var(--primary-text) }
h3 { margin: 0; font-size: 1rem }
p { grid-column: 1 / -1; margin: 0; color: var(--muted-foreground) }
