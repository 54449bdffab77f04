figure { margin: 0 }
svg { display: block; width: 100%; max-width: 26rem; margin-inline: auto; border-radius: var(--radius) }

figcaption {
  display: flex;
  justify-content: space-between;
  margin-top: 0.25rem;
  color: var(--chalk);
  font-size: 1rem;
}

.sun { fill: #fff0b3 }
.hills { fill: #2f5a5f; opacity: 0.75 }
.ground { fill: #23414a }
.track { stroke: var(--faded); stroke-dasharray: 1 4; stroke-linecap: round }
.walked { stroke: var(--lap); stroke-width: 3; stroke-linecap: round }
.pennant { fill: #d6364a; stroke: var(--chalk); stroke-linejoin: round }
.surveyor { fill: none; stroke: #ffd76e; stroke-width: 2.2; stroke-linecap: round }
.surveyor circle { fill: #ffd76e }

@media (prefers-reduced-motion: no-preference) {
  .sun, .surveyor, rect { transition: transform 0.4s, opacity 0.4s }
}
