/* This has the same size as the board's picture. */
.car-lane { position: absolute; inset: 0 0 auto; aspect-ratio: 1260 / calc(340 * var(--stretch)); pointer-events: none }
.car {
  position: absolute;
  width: max(4.6%, 1.4rem);
  translate: -50% -100%;
  transform-origin: 50% 100%;
  rotate: atan(calc(var(--slope) * var(--stretch)));
}
.head { fill: var(--seat); stroke: #fff; stroke-width: 1.2 }
.body { fill: #ffc93c; stroke: #2c2f4f; stroke-width: 2; stroke-linejoin: round }
.wheel { fill: #2c2f4f; stroke: #fff; stroke-width: 1.2 }
