// The finished chart, with every lap's outline laid over the island and a key to their lengths.
import extra/zoomable { Zoomable }
import ../island/island { IslandNumber }
import ../rules/coast { Coast }
import ../rules/lap { Lap }
import ../words { miles, whole_miles }
import ./drawing { sheet_size }
import ./outline { Flag, Outline }
import ./screen
import ./terrain { Terrain }

pub view FinalChart(number: IslandNumber, coast: Frozen<Coast>, laps: List<Lap>) {
  // The index of a lap that's been picked out from the others.
  var chosen: Int? = none
  live unit = 0.9 * screen.unit_for(sheet_size)

  // On a phone, the page may have been scrolled down to the field book.
  task come_into_view { Window.scroll_into_view("final-chart") }

  <div id="final-chart" class="final-chart light">
    <div class="picture">
      <Zoomable label="The finished chart" fills={true} most={6.0}>
        <svg
          viewBox={drawing.view_box()}
          role="img"
          aria-label="The island, with each lap's outline"
        >
          <g class="backdrop"><Terrain number={number} coast={coast}/></g>
          for i, lap in laps key i {
            <g class="inked order-{i}" class.faint={@chosen is some(other) and other != i}>
              <Outline lap={lap} number={i + 1} unit={@unit}/>
            </g>
          }
          <Flag at={coast.point_at(0)} unit={@unit}/>
        </svg>
      </Zoomable>
    </div>
    if not laps.is_empty() { <Key laps={laps} chosen={edit @chosen}/> }
  </div>
}

view Key(laps: List<Lap>, edit chosen: Int?) {
  live longest = laps.map(lap => lap.length()).max() else 1

  <div class="key" role="group" aria-label="Pick out a lap">
    <p>"Length of the coast"</p>
    for i, lap in laps key i {
      <button
        class="plain inked order-{i} lap-{i + 1}"
        aria-pressed={@chosen == i}
        on.click={@chosen = if @chosen == i { none } else { i }}
      >
        <span>"by {whole_miles(lap.reach.ruler)} "</span>
        <strong>{miles(lap.length())}</strong>
        <span class="bar" style.width="{100.0 * F64(lap.length()) / F64(@longest)}%"></span>
      </button>
    }
  </div>
}
