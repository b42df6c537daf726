.bodywork {
  fill: var(--night);
  stroke: var(--night);
  stroke-width: 3;
  stroke-linejoin: round;
  stroke-linecap: round;
}

text {
  stroke: none;
  font-family: var(--font-heading);
  font-weight: 700;
  text-anchor: middle;
}

.script {
  font-family: var(--font-story);
  font-style: italic;
}

/* Dashes of no length, with round ends, make a string of bulbs. */
.lights {
  fill: none;
  stroke: var(--sun);
  stroke-width: 7;
  stroke-dasharray: 0 14;
}
