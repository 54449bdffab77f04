// The step that's being chosen: the dividers, their circle, and the crossings on it.
import ../game
import ../rules/lap { Lap }
import ../rules/point { Point }
import ../rules/swing { Crossing, Kind }
import ../swinging
import ./dividers { Dividers }
import ./drawing { pair, pairs }

// `unit` is about one pixel's worth of chart, by which things keep their size as the view closes
// in.
pub view Step(unit: F64) {
  live lap = game.survey.lap
  live pivot = @lap.coast.point_at(@lap.pivot())
  live ruler = F64(@lap.reach.ruler)
  live allowed = shore_until(@lap, min(@lap.pivot() + @lap.reach.stretch, @lap.coast.length))
  live passed =
    swinging.current.map(it => if it.kind == :refused { "" } else { shore_until(@lap, it.place) })

  <polyline class="allowed" points={@allowed} stroke-width={9.0 * unit}/>
  <polyline
    class="passed {(swinging.current?.kind else :refused).name}"
    points={@passed}
    stroke-width={3.5 * unit}
  />
  <circle
    class="sweep"
    cx={@pivot.x}
    cy={@pivot.y}
    r={@ruler}
    stroke-width={1.2 * unit}
    stroke-dasharray="{2.0 * unit} {5.0 * unit}"
  />
  if swinging.swing is some(swing) {
    tip = @pivot + Point.polar(@ruler, swing.angle())
    if swing.rest_left() is some(share) {
      <circle
        class="rest"
        transform="translate({pair(tip)}) scale({unit}) rotate(-90)"
        r="19"
        stroke-dasharray="{share * 120.0} 120"
      />
    }
    <Dividers pivot={@pivot} tip={tip} unit={unit}/>
  }
}

// Two marks can be in almost the same spot, across an inlet, so the current one is drawn last.
pub view Crossings(unit: F64) {
  live is_resting = swinging.swing?.rest_left() is not none
  live current = swinging.current?.place

  for crossing in swinging.crossings.sorted_by(it => @current == it.place) {
    <g transform="translate({pair(crossing.point)}) scale({unit})">
      <g
        class="crossing {crossing.kind.name}"
        class.resting={@is_resting}
        class.current={@current == crossing.place}
      >
        <Mark kind={crossing.kind}/>
      </g>
    </g>
  }
}

// Each kind of crossing has a shape as well as a color.
pub view Mark(kind: Kind) {
  match kind {
    :only_way => <circle class="mark only_way" r="6"/>
    :long_way => {
      <circle class="mark long_way" r="9"/>
      <text class="pound" y="4.2">"£"</text>
    }
    :middle_way => <path class="mark middle_way" d="M 0 -7.5 L 7.5 0 L 0 7.5 L -7.5 0 Z"/>
    :short_cut => {
      <path class="mark short_cut" d="M 0 -10.5 L 10.5 0 L 0 10.5 L -10.5 0 Z"/>
      <path class="chevrons" d="M -4 -3 l 3 3 l -3 3 M 1 -3 l 3 3 l -3 3"/>
    }
    :refused => <path class="cross" d="M -4 -4 l 8 8 M 4 -4 l -8 8"/>
  }
}

fn shore_until(lap: Lap, place: Int) -> Text { pairs(lap.coast.between(lap.pivot(), place)) }
