// The line that the dividers have drawn on a lap, and the flag where every lap begins.
import ../rules/lap { Lap }
import ../rules/point { Point }
import ./drawing { pair, pairs }

// `number` counts the laps from 1, and chooses the ink.
pub view Outline(lap: Lap, number: Int, unit: F64) {
  live stops = lap.stops.map(place => lap.coast.point_at(place))

  <g class="outline lap-{number}" stroke-width={2.4 * unit}>
    <polyline class="steps" points={pairs(@stops)}/>
    if lap.is_closed() {
      <polyline
        class="gap"
        points={pairs([@stops[lap.steps()], @stops[0]])}
        stroke-dasharray="{2.0 * unit} {5.0 * unit}"
      />
    }
    for i, stop in @stops key i { <circle cx={stop.x} cy={stop.y} r={2.6 * unit}/> }
  </g>
}

pub view Flag(at: Point, unit: F64) {
  <g class="flag" transform="translate({pair(at)}) scale({unit})">
    <path d="M 0 0 V -34 c -8 -3 -12 5 -24 5 c 8 6 16 6 24 9"/>
    <circle r="3"/>
  </g>
}
