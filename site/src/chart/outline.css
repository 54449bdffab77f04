.outline { stroke: var(--lap); stroke-linecap: round; stroke-linejoin: round }
.outline polyline { fill: none }
.outline circle { fill: var(--lap); stroke: none }

.flag path { fill: #c2362b; stroke: var(--ink); stroke-width: 1.5; stroke-linejoin: round }
.flag circle { fill: var(--ink) }
