polyline { fill: none; stroke-linecap: round; stroke-linejoin: round }

.only_way { --tint: #3a2f24 }
.long_way { --tint: #c98200 }
.middle_way { --tint: #5f9ea8 }
.short_cut { --tint: #1c6aa8 }

.allowed { stroke: #ffd23f; opacity: 0.38 }
.passed { stroke: var(--tint) }
.sweep { fill: none; stroke: var(--ink); stroke-linecap: round }
.rest { fill: none; stroke: var(--ink); stroke-width: 2.5 }

.crossing { transition: scale 90ms }
.current { scale: 1.25 }
.current.resting { scale: 1.5 }

.mark { fill: var(--tint); stroke: #fffaf0; stroke-width: 1.5 }
.mark.only_way { fill: #fffaf0; stroke: var(--tint); stroke-width: 2.5 }
.mark.long_way { fill: #f7c63c; stroke: #7a4e00 }
.pound { fill: #4d3100; font-size: 13px; font-weight: 700; text-anchor: middle }
.chevrons { fill: none; stroke: #fffaf0; stroke-width: 1.5 }
.cross { stroke: var(--refusal, #a3392c); stroke-width: 2.2; stroke-linecap: round }
