path, circle { fill: none; stroke-linecap: round; stroke-linejoin: round }
text { font-style: italic; text-anchor: middle }

.rhumb { stroke: var(--sea-ink); stroke-width: 1px; opacity: 0.17; vector-effect: non-scaling-stroke }

.rose, .ship { stroke: #5a5040; stroke-width: 1.8 }
.rose text { fill: #5a5040; stroke: none; font-size: 34px; font-style: normal }
.ticks { stroke-width: 10; stroke-dasharray: 1.2 5.87; stroke-linecap: butt }
.lit { fill: var(--paper) }
.shaded { fill: #5a5040 }
.north { fill: #b0503f }
.wave { stroke: var(--sea-ink) }

.hill { fill: var(--paper); stroke: #ab9466; stroke-width: 1px; vector-effect: non-scaling-stroke }
.hill-shade { fill: #b09a6d; opacity: 0.38 }
.trees { fill: #d9dcae; stroke: #a3aa78; stroke-width: 1px; vector-effect: non-scaling-stroke }
.swell { stroke: var(--sea-ink); stroke-width: 10; opacity: 0.4 }
.sounding { fill: var(--sea-ink); font-size: 105px; opacity: 0.7 }
.water-name { fill: #35626a; font-size: 150px; letter-spacing: 8px }
