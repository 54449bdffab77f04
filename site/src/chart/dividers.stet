// The brass dividers, which are seen from above and a little to the south.
import ../rules/point { Point }
import ./drawing { pair, pairs }

// `pivot` is the planted point, and `tip` is the free one.
pub view Dividers(pivot: Point, tip: Point, unit: F64) {
  live middle = pivot.toward(tip, 0.5)
  live height = 0.35 * pivot.distance_to(tip) + 75.0 * unit
  live hinge = @middle + Point { x: -0.12, y: -1.0 } * @height
  live shadow = @middle + Point { x: 0.55, y: 0.3 } * @height

  <g class="dividers" stroke-width={unit}>
    <g class="shadow">
      <polygon points={pairs(taper(pivot, @shadow, 6.0 * unit))}/>
      <polygon points={pairs(taper(tip, @shadow, 6.0 * unit))}/>
      <circle cx={@shadow.x} cy={@shadow.y} r={10.0 * unit}/>
    </g>

    // The leg that's farther south is nearer to the eye.
    <Leg foot={if pivot.y < tip.y { pivot } else { tip }} hinge={@hinge} unit={unit}/>
    <Leg foot={if pivot.y < tip.y { tip } else { pivot }} hinge={@hinge} unit={unit}/>
    <g transform="translate({pair(@hinge)}) scale({unit}) rotate(-7)" stroke-width="1">
      <rect class="brass" x="-3.5" y="-30" width="7" height="22" rx="2.5"/>
      <path class="knurl" d="M -3.5 -25 h 7 M -3.5 -22 h 7 M -3.5 -19 h 7"/>
      <circle class="brass" r="12"/>
      <circle class="steel" r="5"/>
      <path class="knurl" d="M -3.5 -3.5 l 7 7"/>
    </g>
  </g>
}

view Leg(foot: Point, hinge: Point, unit: F64) {
  <polygon class="steel" points={pairs(taper(foot, foot.toward(hinge, 0.45), 2.6 * unit))}/>
  <polygon class="brass" points={pairs(taper(foot.toward(hinge, 0.36), hinge, 7.0 * unit, 0.5))}/>
  <polygon class="gleam" points={pairs(taper(foot.toward(hinge, 0.4), hinge, 2.2 * unit))}/>
}

// A shape that reaches `width` to each side of `top`, and narrows to a share of that at `foot`.
fn taper(foot: Point, top: Point, width: F64, share_at_foot: F64 = 0.0) -> List<Point> {
  along = (top - foot) / max(foot.distance_to(top), 1.0)
  across = Point { x: -along.y, y: along.x } * width
  [foot - across * share_at_foot, foot + across * share_at_foot, top + across, top - across]
}
