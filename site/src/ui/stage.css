.stage {
  container-type: inline-size;
  position: relative;
  overflow: clip;
  border-radius: 16px 16px 0 0;
  background: var(--sky);
}

.boards {
  /* One of the scene's units. */
  --unit: calc(100cqw / var(--frame-width));

  position: relative;
  user-select: none;
}

.pin { position: absolute; left: calc(var(--across) * 100%) }
.pin > * { position: absolute; translate: -50% 0 }

button {
  min-height: 0;
  padding: 0;
  border: 0;
  background: none;
  box-shadow: none;
}

.rider {
  top: calc(-280 * var(--unit));
  width: calc(70 * var(--unit));
  height: calc(326 * var(--unit));
  cursor: help;
}

.newcomer {
  top: calc(-264 * var(--unit));
  width: calc(124 * var(--unit));
  height: calc(394 * var(--unit));
  cursor: grab;
  touch-action: none;
}

/* The ring shows that the freight can now be picked up. */
.freight {
  bottom: calc(-7 * var(--unit));
  width: max(44px, 166 * var(--unit));
  height: max(44px, 136 * var(--unit));
  cursor: grab;
  touch-action: none;
}

.freight:not(.carried) { box-shadow: 0 0 0 2px var(--paper), 0 0 0 4px var(--sun) }
:is(.newcomer, .freight)[aria-pressed="true"] { outline: 3px dashed var(--leaf) }
:is(.newcomer, .freight).carried { outline: none; cursor: grabbing }

.tapper {
  align-items: start;
  justify-content: start;
  top: calc(-262 * var(--unit));
  left: calc(-60 * var(--unit));
  width: calc(260 * var(--unit));
  height: calc(300 * var(--unit));
  color: var(--pink-deep);
  font: italic 700 calc(28 * var(--unit)) / 1 var(--font-story);
}

/* A phone leaves out the cab, so the knock is written above the roof. */
@media (max-width: 820px) and (orientation: portrait) {
  .tapper { top: calc(-405 * var(--unit)); left: 0; width: calc(150 * var(--unit)); height: calc(443 * var(--unit)) }
}

.gap {
  width: calc(66 * var(--unit));
  height: calc(290 * var(--unit));
}

/* This takes in the whole rider, down to the name plate. */
.lap {
  width: calc(720 / var(--riders) * var(--unit));
  height: calc(380 * var(--unit));
}

:is(.gap, .lap)::before {
  content: "▼";
  position: absolute;
  top: calc(-36 * var(--unit));
  display: grid;
  place-items: center;
  width: calc(42 * var(--unit));
  aspect-ratio: 1;
  border: 2px solid var(--night);
  border-radius: 50%;
  background: white;
  color: var(--night);
  font-size: calc(19 * var(--unit));
  line-height: 1;
  transition: scale 0.15s;
}

.hinted:is(.gap, .lap)::before { content: "★"; background: var(--sun) }
.open:is(.gap, .lap)::before { background: var(--sun); scale: 1.3 }

/* A bubble is centered on its speaker if there's room. If it has to shift, its tail stays put. */
.speech {
  --room-left: min(var(--across) * 100cqw - 2px, max(var(--clear-left) * var(--unit), 0.6em));
  --room-right: min((1 - var(--across)) * 100cqw - 2px, max(var(--clear-right) * var(--unit), 0.6em));

  bottom: 0;
  margin: 0;
  padding: 0.2em 0.7em;
  border: 2px solid var(--pink-deep);
  border-radius: 1em 1em min(1em, var(--room-right) - 0.5em) min(1em, var(--room-left) - 0.5em);
  background: white;
  color: var(--pink-deep);
  font: italic 700 max(13px, 23 * var(--unit)) / 1.3 var(--font-story);
  white-space: nowrap;
  pointer-events: none;
  translate: clamp(-1 * var(--room-left), -50%, var(--room-right) - 100%) 0;
}

.speech::after {
  content: "";
  position: absolute;
  top: 100%;
  left: clamp(100% + 2px - var(--room-right), 50%, var(--room-left) - 2px);
  width: 0.6em;
  height: 0.6em;
  border: inherit;
  border-width: 0 2px 2px 0;
  background: white;
  translate: -50% -42%;
  rotate: 45deg;
}
