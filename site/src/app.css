main {
  display: grid;
  grid-template: "frame header" auto "frame book" minmax(0, 1fr) "frame footer" auto / minmax(0, 1fr) 23rem;
  gap: 1rem 1.75rem;
  height: 100dvh;
  padding: 1.25rem 1.75rem 1.25rem 1.25rem;
  background: radial-gradient(circle at 30% 30%, #1e3640, var(--desk) 75%);
  color: var(--chalk);
}

header { grid-area: header }
footer { grid-area: footer }
header p { margin: 0; color: var(--faded); font-style: italic }

h1 {
  margin: 0;
  color: var(--brass);
  font-size: 2.1rem;
  font-weight: 400;
  font-variant-caps: small-caps;
  letter-spacing: 0.02em;
  line-height: 1.15;
}

.book { grid-area: book; margin: -0.3rem; padding: 0.3rem; overflow-y: auto }

.frame {
  grid-area: frame;
  position: relative;
  border: 10px solid var(--paper);
  background: var(--sea);
  box-shadow: 0 10px 40px #0008;
  color: var(--ink);
}

/* The chart's neat line, and the browning of old paper toward its edges. */
.frame::after {
  content: "";
  position: absolute;
  inset: 0;
  border: 4px double var(--ink);
  box-shadow: inset 0 0 90px #7a5a2038;
  pointer-events: none;
}

@media (max-width: 1000px) {
  main { grid-template-columns: minmax(0, 1fr) 21rem; column-gap: 1rem; padding: 0.75rem }
}

@media (max-height: 600px) {
  main { row-gap: 0.5rem; padding-block: 0.5rem }
  h1 { font-size: 1.4rem }
}

@media (max-width: 760px) {
  main {
    grid-template: "header" auto "frame" min(100vw, 58svh) "book" 1fr "footer" auto / minmax(0, 1fr);
    gap: 0.7rem;
    height: auto;
    min-height: 100dvh;
  }

  header { display: flex; flex-wrap: wrap; align-items: baseline; justify-content: space-between }
  header p { font-size: 0.8rem }
  h1 { font-size: 1.25rem }
  .frame { margin-inline: -0.75rem; border-width: 5px; box-shadow: none }
  .frame::after { box-shadow: inset 0 0 40px #7a5a2038 }
}
