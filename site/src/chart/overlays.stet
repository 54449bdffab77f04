// What's laid over the chart during a lap, since that's where a player's eyes are.
import ../game { News }
import ../rules/lap { Lap }
import ../rules/outlook { Outlook }
import ./drawing { pairs, thinned }

// The whole island in small, for when the view has closed in.
pub view Inset(lap: Lap, number: Int) {
  live here = lap.coast.point_at(lap.pivot())

  <svg class="inset lap-{number}" viewBox={drawing.view_box()} aria-hidden="true">
    <polygon points={pairs(thinned(lap.coast.corners, 12))}/>
    <polyline points={pairs(lap.stops.map(place => lap.coast.point_at(place)))}/>
    <circle cx={@here.x} cy={@here.y} r="300"/>
  </svg>
}

// The field book says the same at more length, so a screen reader is spared these.
pub view Warnings(news: News?, outlook: Outlook, presses: Int) {
  if warning_for(outlook) is some(warning) {
    <div class="warning" aria-hidden="true"><p class.hurry={outlook == :tight}>{warning}</p></div>
  }
  if news is some(:slipped(_)) {
    <div key={presses} class="flash" aria-hidden="true"><p>"Slipped!"</p></div>
  }
}

table warning_for(outlook: Outlook) -> Str? {
  :ample       => none
  :tight       => "The sun is gaining. Take the short cuts."
  :another_way => "The short cuts won't do. Find another way."
  :too_late    => "Too late to get home."
}
