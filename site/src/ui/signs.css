.sign {
  position: absolute;
  z-index: 1;
  border: 3px solid var(--night);
  border-radius: 14px;
  background: white;
  box-shadow: 5px 5px 0 var(--sun);
  font-family: var(--font-story);
  text-align: center;
}

.sign p { margin: 0; text-wrap: balance }

/* The wish hangs over the cab, which leaves the roadside to the stall. */
.wish {
  display: grid;
  grid-template-columns: 1fr auto;
  align-items: center;
  gap: 0.3em;
  top: 2.2%;
  left: 0.6%;
  width: 17.4%;
  padding: 0.5em 0.6em;
  font-size: max(0.75rem, 1.4cqw);
  line-height: 1.2;
}

.wish svg { width: 100% }
.wish p { grid-area: 2 / span 2 }
.wish b { color: #c2186b }
.wish i { color: #1565c0; font-style: normal; font-weight: 700 }
.wish button { font-family: var(--font-sans) }
.arrow { fill: none; stroke: var(--night); stroke-width: 3.5; stroke-linecap: round }

.result {
  top: 7%;
  left: 50%;
  width: max-content;
  max-width: 92%;
  padding: 0.9em 1.6em 1.1em;
  font-size: max(0.9rem, 1.8cqw);
  translate: -50% 0;
}

.result h2 { margin: 0 0 0.2em; color: var(--flame); font: 700 2.2em / 1.2 var(--font-heading) }

/* On a phone there's no sky to spare, so a sign gets a row above the scene. */
@media (max-width: 820px) {
  .signs { display: grid; min-height: 3.2rem; padding: 0.4rem 0.7rem 0.4rem 0.4rem }
  .wish { position: static; grid-template-columns: 4.5rem 1fr auto; gap: 0.5rem; width: auto; padding-block: 0.1em; font-size: 0.85rem }
  .wish p { grid-area: auto; text-align: left }
  .result { top: 0.6rem; padding-block: 0.6em }
}

@media (max-width: 820px) and (orientation: portrait) {
  .signs { min-height: 4.6rem }
}

/* Sideways, the result has its heading beside it, to keep off the lineup. */
@media (max-width: 820px) and (orientation: landscape), (min-width: 568px) and (max-height: 520px) {
  .result { display: grid; grid-template-columns: auto auto; align-items: center; column-gap: 0.8em }
  .result { top: 0.3rem; padding: 0.3em 0.8em; font-size: max(0.8rem, 1.8cqw); line-height: 1.2 }
  .result h2 { grid-row: span 3; margin: 0; font-size: 1.6em }
}

/* In the narrowest of those, that would leave the words too little width. */
@media (max-width: 567px) and (orientation: landscape) {
  .result { display: block }
}

/* A phone held sideways has no height for a row either, so the wish hangs in front of the cab. */
@media (min-width: 568px) and (max-height: 520px) {
  .signs { display: contents }

  .wish {
    position: absolute;
    inset: auto auto 0.35rem 0.5%;
    grid-template-columns: 100%;
    justify-items: center;
    gap: 0.2em;
    width: 17%;
    padding: 0.25em 0.15em;
    border-width: 2px;
    box-shadow: 2px 2px 0 var(--sun);
    font-size: max(0.75rem, 1.9cqw);
    line-height: 1.15;
  }

  .wish svg { width: 85% }
  .wish p { grid-area: auto; text-align: center }
  .wish button { width: 92%; min-height: 2rem }
}
