/* An island may reach into any corner, so the key has a band of its own along the top. */
.final-chart {
  position: absolute;
  inset: 0;
  display: flex;
  flex-direction: column-reverse;
  container-type: size;
  overflow: clip;
  background: none;
  color: var(--ink);
}

.picture { position: relative; flex: 1; container-type: size }
.picture :global(.route-key) { top: 0 }

/* A small sheet shrinks until the zoom buttons fit below the island, where a twelfth of the sheet
   is always sea, or until they fit beside the sheet. */
svg {
  --to-fit-below: calc(3.3rem - 9cqh);
  --to-fit-beside: calc(100cqh + 15rem - 100cqw);
  display: block;
  width: 100cqw;
  height: 100cqh;
  padding-bottom: max(0px, min(var(--to-fit-below), var(--to-fit-beside)));
  overflow: visible;
}

.backdrop { opacity: 0.7 }
.inked { transition: opacity 0.25s }
.faint { opacity: 0.13 }

/* The laps are inked in one after another. */
@media (prefers-reduced-motion: no-preference) {
  .inked { animation: ink-in 0.7s backwards }
  .order-1 { animation-delay: 0.7s }
  .order-2 { animation-delay: 1.4s }
  .order-3 { animation-delay: 2.1s }
}

@keyframes ink-in { from { opacity: 0 } }

.key {
  display: grid;
  grid-auto-flow: column;
  grid-auto-columns: minmax(0, 12em);
  align-items: center;
  justify-content: center;
  column-gap: 0.6em;
  padding: calc(4px + 0.2em) 0.8em 0.2em;
  border-bottom: 1px solid var(--ink);
  background: var(--paper);
  font-size: clamp(10px, 2cqmin, 17px);
}

.key p { margin: 0; font-variant-caps: small-caps; text-align: center }

.key button {
  display: grid;
  grid-template-columns: auto 1fr;
  gap: 0 0.5em;
  width: 100%;
  min-height: 0;
  padding: 0.2em 0.4em 0.35em;
  color: var(--ink);
  font-size: 1em;
  line-height: 1.3;
  text-align: start;
}

.key button:hover { background: #3a2f2412 }
.key button[aria-pressed="true"] { background: #3a2f2426 }
.key button span:first-child { font-style: italic }
.bar { grid-column: 1 / -1; height: 0.35em; background: var(--lap) }

@container (max-width: 560px) {
  .key p { display: none }
  .key button { grid-template-columns: 1fr }
}
