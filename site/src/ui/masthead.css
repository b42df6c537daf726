header {
  display: flex;
  flex-wrap: wrap;
  align-items: center;
  justify-content: space-between;
  gap: 0.3rem 1rem;
  padding: 0.7rem 0.3rem 0.6rem;
}

/* The title is printed in both inks, and slips along with the passengers. */
h1 {
  position: relative;
  margin: 0;
  color: var(--pink);
  font: 700 clamp(1.1rem, 2.5vw, 2.2rem) / 1.2 var(--font-heading);
  white-space: nowrap;
}

h1 span {
  position: absolute;
  inset: 0;
  color: var(--blue-tint);
  mix-blend-mode: multiply;
  translate: calc(var(--sag) * 0.08em) calc(var(--sag) * 0.04em);
}

.route, .tallies { display: flex; margin: 0; padding: 0; list-style: none; text-align: center }
.route { flex: 0 1 32rem; font-size: 0.8rem; white-space: nowrap }
.route li { position: relative; flex: 1; margin: 0.5rem 0 0; padding: 0.45rem 0.3rem 0; border-top: 3px solid var(--leaf) }
.route li[aria-current] { font-weight: 700 }

.route li::before {
  content: "";
  position: absolute;
  top: -8px;
  left: calc(50% - 6px);
  width: 13px;
  height: 13px;
  border: 2px solid var(--night);
  border-radius: 50%;
  background: var(--leaf);
}

.route li[aria-current]::before { background: var(--sun); scale: 1.35 }
.route li[aria-current] ~ li::before { background: var(--paper) }

.tallies { gap: 1.1rem; font-size: 0.8rem }
.tallies li { min-width: 2.5rem; margin: 0 }

/* There's room for three digits, so that a growing tally can't wrap the header and move the page. */
.tallies b { display: block; min-width: 3ch; font: 700 1.45rem / 1.1 var(--font-heading) }

@media (max-width: 1080px) {
  .route { order: 1; flex-basis: 100%; font-size: 0.65rem }
  .tallies { gap: 0.3rem; font-size: 0.7rem }
  .tallies b { font-size: 1.1rem }
}

/* The smallest phones break Cayes-Jacmel at its hyphen. */
@media (max-width: 374px) {
  .route span { display: block; width: min-content; margin-inline: auto; line-height: 1.15; white-space: normal }
}
