.final-chart { position: absolute; inset: 0; container-type: size; overflow: clip; background: none; color: var(--ink) }
svg { display: block; width: 100cqw; height: 100cqh }

.backdrop { opacity: 0.7 }
.inked { transition: opacity 0.25s }
.faint { opacity: 0.13 }

/* The laps are inked in one after another. */
@media (prefers-reduced-motion: no-preference) {
  .inked { animation: ink-in 0.7s backwards }
  .order-1 { animation-delay: 0.7s }
  .order-2 { animation-delay: 1.4s }
  .order-3 { animation-delay: 2.1s }
}

@keyframes ink-in { from { opacity: 0 } }

.key {
  position: absolute;
  top: 1.2em;
  left: 1.2em;
  width: 12em;
  padding: 0.4em;
  border: 3px double var(--ink);
  background: var(--paper);
  font-size: clamp(10px, 2cqmin, 17px);
}

.key p { margin: 0; font-variant-caps: small-caps; text-align: center }

.key button {
  display: flex;
  flex-wrap: wrap;
  justify-content: space-between;
  gap: 0;
  width: 100%;
  min-height: 0;
  padding: 0.2em 0.4em 0.35em;
  color: var(--ink);
  font-size: 1em;
  line-height: 1.3;
}

.key button:hover { background: #3a2f2412 }
.key button[aria-pressed="true"] { background: #3a2f2426 }
.key button span:first-child { flex: 1 0 50%; font-style: italic; text-align: start }
.key strong { flex: 1 0 50%; text-align: end }
.bar { height: 0.35em; background: var(--lap) }

/* A small chart has no corner to spare, so the key runs along its top. */
@container (max-width: 560px) {
  svg { padding-top: 44px }
  .key { inset: 6px 6px auto; display: flex; width: auto; padding: 0.1em; border-width: 1px; border-style: solid }
  .key p { display: none }
  .key button { flex: 1 }
  .key button span:first-child, .key strong { flex-basis: 100%; text-align: start }
}
