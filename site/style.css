@import "stet/look";

@palette { color: #e3b552; gray: cool }

:root {
  --font-sans: "Iowan Old Style", "Palatino Linotype", Palatino, Georgia, "Liberation Serif", serif;
  --font-heading: var(--font-sans);
  --font-size: 17px;
  --radius: 4px;

  /* The desk, and the writing on it. */
  --desk: #15252d;
  --rule: #35505b;
  --chalk: #f3e9d2;
  --faded: #aebfc0;
  --brass: #e3b552;

  /* The chart, and the inks that are used on it. */
  --paper: #f6ecd0;
  --sea: #cfe0d8;
  --ink: #3a2f24;
  --sea-ink: #4d7b80;
}

body {
  background: var(--desk);
  color: var(--chalk);
  font-variant-numeric: lining-nums;
}
