.audit-marks { --red-ink: #8f2b20 }
polyline { fill: none; stroke-linejoin: round }

/* It's a chain of dashes and dots, unlike both the player's steps and their closing gap. */
.route { stroke: #15252d }
.better-step { stroke: var(--red-ink); opacity: 0.16 }
.miss { fill: none; stroke: var(--red-ink) }
.number-tag circle { fill: var(--red-ink); stroke: #fffaf0; stroke-width: 1.2 }
.number-tag text { fill: #fffaf0; font-size: 14px; font-weight: 700; text-anchor: middle }

.route-key {
  position: absolute;
  top: 4px;
  left: 50%;
  translate: -50%;
  display: flex;
  gap: 1em;
  margin: 0;
  padding: 0 0.6em;
  background: var(--paper);
  color: var(--ink);
  font-size: clamp(12px, 2.2cqmin, 17px);
  font-style: italic;
  line-height: 1.15;
  white-space: nowrap;
  pointer-events: none;
}

.route-key span { display: flex; align-items: center; gap: 0.35em }
.route-key svg { flex: none; width: 2em }
.yours { stroke: var(--lap); stroke-width: 2.4 }
.theirs { stroke: #15252d; stroke-width: 1.5; stroke-dasharray: 9 2.5 2 2.5 }
