polygon { fill: none; stroke-linejoin: round }

.water-line { stroke: #97b7b2 }
.depth-0 { stroke: #c8dcd4 }
.depth-1 { stroke: #bed7d0 }
.depth-2 { stroke: #b2d0ca }
.depth-3 { stroke: #a3c7c3 }
.surf { stroke: #8fbab8; stroke-width: 70 }

.land {
  fill: var(--paper);
  stroke: var(--ink);
  stroke-width: 1.2px;
  vector-effect: non-scaling-stroke;
}
