.tower-picture { display: block; width: 100%; height: 100% }
.shade-0 { --walls: light-dark(#a3add2, #343a68) }
.shade-1 { --walls: light-dark(#b9b5da, #423f73) }
.shade-2 { --walls: light-dark(#97b4d1, #2c4468) }
.walls { fill: var(--walls); transition: fill 0.4s }
.windows { fill: none; stroke: var(--panes); stroke-width: 8; stroke-dasharray: 11 9 }
.dial { fill: var(--panes) }
.hands { fill: none; stroke: var(--walls); stroke-width: 3; stroke-linecap: round }
.tower-picture { --panes: light-dark(#ffffff88, #ffffff24) }
.lit { --walls: var(--seat); --panes: #fff7d9 }

.skyline {
  display: grid;
  grid-template-columns: repeat(12, minmax(0, 1fr));
  padding: 0;
  list-style: none;
  border-radius: var(--radius);
  overflow: hidden;
  background: var(--street);
}
li { margin: 0 }
.sky { aspect-ratio: 100 / 270; padding-top: 24%; background: var(--sky) }
p { margin: 0; padding: 0.4rem 0.2rem 0.6rem; color: #fff; font-size: 0.72rem; line-height: 1.2; text-align: center; overflow-wrap: anywhere }
b { display: block; opacity: 0.7 }

@media (width < 56rem) {
  .skyline { grid-template-columns: repeat(6, minmax(0, 1fr)) }
  .sky { aspect-ratio: 100 / 200 }
  p { font-size: 0.62rem; padding-inline: 0.1rem }
}
