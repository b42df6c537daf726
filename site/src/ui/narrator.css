/* The rows have fixed heights, so that nothing the strip says or offers can move a control. */
.narrator {
  container-type: inline-size;
  display: grid;
  grid-template: "playback line next undo" var(--strip-height) / auto 1fr auto auto;
  align-items: center;
  column-gap: 0.5rem;
  padding-inline: clamp(0.5rem, 1.2vw, 0.9rem);
  border-radius: 0 0 16px 16px;
  background: var(--night);
  touch-action: manipulation;
}

.narrator p {
  grid-area: line;
  max-height: 100%;
  margin: 0;
  overflow-y: auto;
  color: var(--paper);
  font: clamp(0.95rem, 2.1cqw, 1.35rem) / 1.2 var(--font-story);
}

.narrator button { min-height: 2.75rem; outline-color: white }
.playback { display: flex; grid-area: playback; gap: 0.3rem; margin-right: 0.25rem }
.narrator > .control { grid-area: undo; justify-self: end }

.narrator .control {
  flex-direction: column;
  gap: 0.15rem;
  width: 2.75rem;
  padding: 0;
  border: 1px solid #fffaee66;
  background: none;
  color: var(--paper);
  font-size: 0.7rem;
  line-height: 1;
  white-space: nowrap;
}

.control svg { width: 1.1rem; height: 1.1rem }

.narrator .next {
  grid-area: next;
  padding: 0 2.2cqw;
  border: 1px solid var(--sun);
  background: var(--sun);
  color: var(--night);
  font: 700 clamp(0.95rem, 2.1cqw, 1.05rem) / 1.1 var(--font-heading);
}

@media (max-width: 567px) {
  .narrator { grid-template: "line next" 5.75rem "playback undo" / 1fr auto; padding: 0 0.7rem 0.6rem }
  .narrator p { font-size: clamp(0.95rem, 4.8cqw, 1.08rem) }
  .narrator p:not(:has(+ .next)) { grid-column: 1 / -1 }
  .narrator .next { max-width: 7.5rem; white-space: normal }
}
