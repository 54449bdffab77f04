// The printed chart: the land, and the sea around it.
import ../rules/coast { Coast }
import ./drawing

// How far out each of the engraver's water lines lies, beginning with the farthest.
const water_lines = [430.0, 290.0, 180.0, 100.0]

pub view Terrain(coast: Frozen<Coast>) {
  live shore = drawing.pairs(coast.corners)
  live rough_shore = drawing.pairs(drawing.thinned(coast.corners, 6))

  // A water line is the rim that's left when a wide stroke is covered by a narrower one.
  for i, distance in water_lines key i {
    <polygon class="water-line" points={@rough_shore} stroke-width={2.0 * distance + 16.0}/>
    <polygon class="water depth-{i}" points={@rough_shore} stroke-width={2.0 * distance}/>
  }
  <polygon class="surf" points={@shore}/>
  <polygon class="land" points={@shore}/>
}
