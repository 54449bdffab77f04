// The finished chart, with every lap's outline laid over the island and a key to their lengths.
import extra/zoomable { Zoom, Zoomable }
import ../auditors
import ../game
import ../island/island { IslandNumber }
import ../rules/coast { Coast }
import ../rules/lap { Lap }
import ../words { miles, whole_miles }
import ./audit_marks { AuditMarks, RouteKey }
import ./drawing { sheet_size }
import ./outline { Flag, Outline }
import ./screen
import ./terrain { Terrain }

// The key and the zoom buttons take up to this many pixels of the frame's height.
const band = 80.0

pub view FinalChart(number: IslandNumber, coast: Frozen<Coast>, laps: List<Lap>) {
  var zoom = Zoom()
  live unit = 0.9 * screen.unit_for(sheet_size)

  // The auditors' marks keep their size, so that zooming in parts those that are close.
  live pixel = screen.pixel_below(band) / @zoom.scale

  // On a phone, the page may have been scrolled down to the field book.
  task come_into_view { Window.scroll_into_view("final-chart") }

  <div id="final-chart" class="final-chart light">
    <div class="picture">
      <Zoomable label="The finished chart" zoom={edit @zoom} fills={true} most={6.0}>
        <svg
          viewBox={drawing.view_box()}
          role="img"
          aria-label="The island, with each lap's outline"
        >
          <g class="backdrop"><Terrain number={number} coast={coast}/></g>
          for i, lap in laps key i {
            <g class="inked order-{i}" class.faint={auditors.picked is some(other) and other != i}>
              <Outline lap={lap} number={i + 1} unit={@unit}/>
            </g>
          }
          <Flag at={coast.point_at(0)} unit={@unit}/>
          if auditors.drawn_audit is some(audit) {
            <AuditMarks audit={audit} unit={@unit} pixel={@pixel}/>
          }
        </svg>
      </Zoomable>
      if auditors.drawn_audit is not none and auditors.picked is some(index) {
        <RouteKey number={index + 1}/>
      }
    </div>
    if not laps.is_empty() { <Key laps={laps}/> }
  </div>
}

view Key(laps: List<Lap>) {
  live longest = laps.map(lap => lap.length()).max() else 1

  <div class="key" role="group" aria-label="Pick out a lap">
    <p>"Length of the coast"</p>
    for i, lap in laps key i {
      <button
        class="plain inked order-{i} lap-{i + 1}"
        aria-pressed={auditors.picked == i}
        on.click={auditors.pick(i)}
      >
        <span>"by {whole_miles(lap.reach.ruler)} "</span>
        <strong>{miles(lap.length())}</strong>
        <span class="bar" style.width="{100.0 * F64(lap.length()) / F64(@longest)}%"></span>
      </button>
    }
  </div>
}
