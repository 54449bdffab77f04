@import "stet/look";

@palette { color: #e3b552; gray: cool }

:root {
  --font-sans: "Iowan Old Style", "Palatino Linotype", Palatino, Georgia, "Liberation Serif", serif;
  --font-heading: var(--font-sans);
  --font-size: 17px;
  --radius: 4px;

  /* The desk, and the writing on it. */
  --desk: #15252d;
  --rule: #35505b;
  --chalk: #f3e9d2;
  --faded: #aebfc0;
  --brass: #e3b552;

  /* The chart, and the inks that are used on it. */
  --paper: #f6ecd0;
  --sea: #cfe0d8;
  --ink: #3a2f24;
  --sea-ink: #4d7b80;
}

body {
  background: var(--desk);
  color: var(--chalk);
  font-variant-numeric: lining-nums;
}

/* Each lap has its own ink, which has to show on both the chart and the desk. */
.lap-1 { --lap: #8a6fd1 }
.lap-2 { --lap: #2b9a70 }
.lap-3 { --lap: #e07b14 }
.lap-4 { --lap: #d6364a }
