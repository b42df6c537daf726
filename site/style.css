@import "stet/look";

@palette { color: #087a52; gray: warm }

:root {
  --font-heading: Rockwell, "Roboto Slab", "DejaVu Serif", Georgia, serif;
  --font-story: Georgia, "Liberation Serif", serif;
  --radius: 12px;
  --strip-height: 4.25rem;

  /* The tap-tap's paints. Pink and blue are kept for people and belongings. */
  --paper: #fffaee;
  --sky: #fff1c4;
  --sun: #ffc91f;
  --flame: #ee4f1f;
  --leaf: #0a9160;
  --lime: #9ed23f;
  --wood: #b9772f;
  --night: #17382f;

  --pink-deep: #96105f;
  --pink: #f94fae;
  --pink-tint: #ff8fd0;
  --pink-pale: #ffbfe4;
  --blue-deep: #1948b8;
  --blue: #549afc;
  --blue-tint: #8fc3ff;
  --blue-pale: #c6e2ff;
}

html, body, main {
  background: var(--paper);
  color: var(--night);
}

/* The page is as wide as lets the scene and its narrator fit the window's height. */
main {
  --side: clamp(0.4rem, 1.5vw, 1rem);

  width: min(100%, max(900px, (100svh - 160px) * 2.06 + 2rem));
  margin: 0 auto;
  padding: 0 var(--side) 3rem;
  outline: none;
}

/* A phone held sideways has the low frame, which is 1360 by 520, and scrolls the title away. */
@media (min-width: 568px) and (max-height: 520px) {
  :root { --strip-height: 3.5rem }
  main { width: min(100%, 900px, (max(100svh, 300px) - var(--strip-height) - 0.4rem) * 1360 / 520 + 2 * var(--side)) }
}

/* The narrator's longest sentences need a fourth line here. */
@media (max-width: 660px) {
  :root { --strip-height: 5.25rem }
}

/* An ink comes in four strengths. A drawing names only the strength, and its group picks the ink. */
.pink-ink { --deep: var(--pink-deep); --solid: var(--pink); --tint: var(--pink-tint); --pale: var(--pink-pale) }
.blue-ink { --deep: var(--blue-deep); --solid: var(--blue); --tint: var(--blue-tint); --pale: var(--blue-pale) }
.purple-ink { --deep: #45107e; --solid: #a24fe0; --tint: #c58af0; --pale: #e4c4fa }
.black-ink { --deep: black; --solid: black; --tint: black; --pale: black }
.no-ink { --deep: white; --solid: white; --tint: white; --pale: white }

.pink-ink, .blue-ink, .purple-ink, .black-ink, .no-ink {
  fill: none;
  stroke: var(--deep);
  stroke-width: 2;
  stroke-linecap: round;
  stroke-linejoin: round;
}

.margin { stroke-width: 8 }
.deep { fill: var(--deep) }
.solid { fill: var(--solid) }
.tint { fill: var(--tint) }
.pale { fill: var(--pale) }
.blank { fill: white }
.glint { stroke: white }
.black-ink .blank { fill: black }
.black-ink .glint, .black-ink .beads { stroke: black }
.beads { stroke: white; stroke-width: 5; stroke-dasharray: 0 7 }
