// What's laid over the chart during a lap, since that's where a player's eyes are.
import ../rules/lap { Lap, Verdict }
import ../rules/outlook { Outlook }
import ./drawing { pairs, thinned }

// The whole island in small, for when the view has closed in.
pub view Inset(lap: Lap, number: Int) {
  live here = lap.coast.point_at(lap.pivot())

  <svg class="inset lap-{number}" viewBox={drawing.view_box()} aria-hidden="true">
    <polygon points={pairs(thinned(lap.coast.corners, 12))}/>
    <polyline points={pairs(lap.stops.map(place => lap.coast.point_at(place)))}/>
    <circle cx={@here.x} cy={@here.y} r="300"/>
  </svg>
}

// The field book says the same at more length, so a screen reader is spared these.
pub view Warnings(verdict: Verdict?, outlook: Outlook, presses: Int) {
  if outlook != :ample {
    <div class="warning" aria-hidden="true">
      if outlook == :tight {
        <p class="hurry">"The sun is gaining. Take the short cuts."</p>
      } else {
        <p>"Too late, even by the short cuts."</p>
      }
    </div>
  }
  if verdict is some(it) and it != :accepted {
    <div key={presses} class="flash" aria-hidden="true"><p>"Slipped!"</p></div>
  }
}
