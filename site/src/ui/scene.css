svg {
  display: block;
  width: 100%;
}

/* In here a px is one of the scene's units, and --unit is how many of the screen's that makes. So a
   habit needs 10 / --unit. CSS can't divide by a length, and these two lines stay just above that. */
.hanger {
  --habit: max(17px, 45.8px - 48.3 * var(--unit), 79px - 142.9 * var(--unit));
  --role: calc(6.5px + var(--habit) / 2);
  --width: min(4 * var(--habit), 121px);
  --height: calc(var(--role) + var(--habit) + 6px);
}

/* This is hidden behind its plate, unless that's in the second row. */
.seat .cord { height: calc(var(--height) - 1px); fill: var(--paper) }

.name-plate {
  fill: var(--night);
  text-anchor: middle;

  /* At the roadside it grows upward, to keep off the freight. */
  transform: translateY(max(38px - var(--height), -20px));
}

/* The second row opens all at once, as soon as a plate is too wide for its seat. */
.seat .name-plate {
  transform: translateY(calc(var(--row) * clamp(0px, (var(--width) + 3px - var(--spacing)) * 1000, var(--height) + 2px)));
}

.name-plate rect {
  x: calc(var(--width) / -2);
  width: var(--width);
  height: var(--height);
  fill: var(--paper);
  stroke: var(--night);
  stroke-width: 1.5;
}

.role { font: italic var(--role) var(--font-story) }
.habit { font: 700 var(--habit) var(--font-story); transform: translateY(calc(var(--role) - 1px)) }

.wisher .name-plate rect { fill: var(--sun) }
.star { fill: var(--sun); stroke: var(--night); stroke-width: 2.5; stroke-linejoin: round }
.acting .name-plate rect { fill: var(--pink-deep) }
.acting text { fill: white }
