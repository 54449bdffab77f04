.inset {
  position: absolute;
  bottom: 12px;
  left: 12px;
  width: 21cqmin;
  border: 3px double var(--ink);
  background: var(--sea);
}

.inset polygon { fill: var(--paper); stroke: var(--ink); stroke-width: 40 }
.inset polyline { fill: none; stroke: var(--lap); stroke-width: 130; stroke-linejoin: round }
.inset circle { fill: var(--lap); stroke: #fffaf0; stroke-width: 100 }

.warning, .flash {
  position: absolute;
  inset: 0;
  display: grid;
  justify-items: center;
  padding: 1rem;
  pointer-events: none;
}

.warning { align-items: start }

p {
  margin: 0;
  padding: 0.2em 0.9em;
  border-radius: 2px;
  background: #8f2b20;
  color: #fffaf0;
  font-size: clamp(0.85rem, 2.6cqmin, 1.2rem);
  font-style: italic;
  box-shadow: 0 2px 8px #0004;
  pointer-events: auto;
}

.hurry { background: #1c5585 }

.flash {
  align-items: end;
  box-shadow: inset 0 0 60px #c2362baa;
  animation: fade 1.1s ease-in forwards;
}

@keyframes fade { to { opacity: 0 } }
