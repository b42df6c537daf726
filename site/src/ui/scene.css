svg {
  display: block;
  width: 100%;
  isolation: isolate;
}

.name-plate {
  fill: var(--night);
  text-anchor: middle;
}

.name-plate rect {
  fill: var(--paper);
  stroke: var(--night);
  stroke-width: 1.5;
}

.role { font: italic 15px var(--font-story) }
.habit { font: 700 17px var(--font-story) }

.wisher rect { fill: var(--sun) }
.star { fill: var(--sun); stroke: var(--night); stroke-width: 2.5; stroke-linejoin: round }
.acting rect { fill: var(--pink-deep) }
.acting text { fill: white }
