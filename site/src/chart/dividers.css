.dividers { stroke: #4a3514; stroke-linejoin: round }
.shadow { fill: #1d2a2a; stroke: none; opacity: 0.16 }
.brass { fill: #cf9c3a }
.steel { fill: #c5ccd1; stroke: #39434a }
.gleam { fill: #f9e6a8; stroke: none }
.knurl { fill: none }
