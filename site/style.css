@import "stet/look";

@palette { color: #087a52; gray: warm }

:root {
  --font-heading: Rockwell, "Roboto Slab", "DejaVu Serif", Georgia, serif;
  --font-story: Georgia, "Liberation Serif", serif;
  --radius: 12px;

  /* The tap-tap's paints. Pink and blue are kept for people and belongings. */
  --paper: #fffaee;
  --sun: #ffc91f;
  --flame: #ee4f1f;
  --leaf: #0a9160;
  --lime: #9ed23f;
  --night: #17382f;

  --pink-deep: #8f0c4c;
  --pink: #f0468f;
  --pink-tint: #ff8dbf;
  --pink-pale: #ffcfe3;
  --blue-deep: #0c4596;
  --blue: #2386e6;
  --blue-tint: #6db8f7;
  --blue-pale: #bfe1ff;
}

body {
  background: var(--paper);
  color: var(--night);
}
