form { max-width: none }
.settings { display: grid; grid-template-columns: repeat(auto-fit, minmax(15rem, 1fr)); gap: 1rem 2rem; align-items: start }

.tower-editor { display: grid; grid-template-columns: repeat(6, minmax(0, 1fr)); gap: 0.6rem }
.tower-editor > :global(li) { position: relative; display: block; margin: 0; padding: 0; overflow: hidden }
.tower-editor > :global(li > button) { position: absolute; z-index: 1; inset: 0.3rem 0.3rem auto auto }
.plot { position: relative; padding-top: 0.5rem; background: var(--sky) }
.plot > b { position: absolute; inset: 0.4rem auto auto 0.7rem; font-size: 1.1rem }
.plot > div { width: 2.9rem; height: 7rem; margin-inline: auto }
.plot-name { padding: 0.35rem }
.plot-name input { width: 100%; padding-inline: 0.3rem; text-align: center }

@media (width < 56rem) { .tower-editor { grid-template-columns: repeat(3, minmax(0, 1fr)) } }
@media (width < 32rem) { .tower-editor { grid-template-columns: repeat(2, minmax(0, 1fr)) } }
