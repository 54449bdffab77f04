main {
  display: grid;
  grid-template: "frame header" auto "frame book" minmax(0, 1fr) "frame footer" auto / minmax(0, 1fr) 23rem;
  gap: 1rem 1.75rem;
  height: 100dvh;
  padding: 1.25rem 1.75rem 1.25rem 1.25rem;
  background: radial-gradient(circle at 30% 30%, #1e3640, var(--desk) 75%);
  color: var(--chalk);
}

header { grid-area: header }
footer { grid-area: footer }
header p { margin: 0; color: var(--faded); font-style: italic }

h1 {
  margin: 0;
  color: var(--brass);
  font-size: 2.1rem;
  font-weight: 400;
  font-variant-caps: small-caps;
  letter-spacing: 0.02em;
  line-height: 1.15;
}

.book { grid-area: book; margin: -0.3rem; padding: 0.3rem; overflow-y: auto }

.frame {
  grid-area: frame;
  position: relative;
  border: 10px solid var(--paper);
  background: var(--sea);
  box-shadow: 0 10px 40px #0008;
  color: var(--ink);
}

/* The chart's neat line, and the browning of old paper toward its edges. */
.frame::after {
  content: "";
  position: absolute;
  inset: 0;
  border: 4px double var(--ink);
  box-shadow: inset 0 0 90px #7a5a2038;
  pointer-events: none;
}
