.sign {
  position: absolute;
  z-index: 1;
  border: 3px solid var(--night);
  border-radius: 14px;
  background: white;
  box-shadow: 5px 5px 0 var(--sun);
  font-family: var(--font-story);
  text-align: center;
}

.sign p { margin: 0; text-wrap: balance }

.wish {
  top: 2.2%;
  right: 1.3%;
  width: 18%;
  padding: 0.5em 0.6em;
  font-size: max(0.75rem, 1.4cqw);
  line-height: 1.2;
}

.wish svg { display: block; width: 68%; margin: 0 0 0.3em }
.wish b { color: #c2186b }
.wish i { color: #1565c0; font-style: normal; font-weight: 700 }
.wish button { position: absolute; top: 0.9em; right: 0.5em; font-family: var(--font-sans) }
.arrow { fill: none; stroke: var(--night); stroke-width: 3.5; stroke-linecap: round }

.result {
  top: 7%;
  left: 50%;
  width: max-content;
  max-width: 92%;
  padding: 0.9em 1.6em 1.1em;
  font-size: max(0.9rem, 1.8cqw);
  translate: -50% 0;
}

.result h2 { margin: 0 0 0.2em; color: var(--flame); font: 700 2.2em / 1.2 var(--font-heading) }

/* On a phone there's no sky to spare, so the wish gets a row above the scene. */
@media (max-width: 820px) and (orientation: portrait) {
  .signs { height: 4.6rem; padding: 0.4rem 0.7rem 0.4rem 0.4rem }
  .wish { position: static; display: flex; align-items: center; gap: 0.5rem; width: auto; height: 100%; font-size: 0.85rem }
  .wish svg { flex: none; width: 6rem; margin: 0 }
  .wish p { flex: 1; text-align: left }
  .wish button { position: static }
}
