// The printed chart: the land, and the sea around it.
import ../island/island { IslandNumber }
import ../island/scenery
import ../rules/coast { Coast }
import ./drawing
import ./engraving { CompassRose, Landmarks, RhumbLines, Ship }

// How far out each of the engraver's water lines lies, beginning with the farthest.
const water_lines = [430.0, 290.0, 180.0, 100.0]

pub view Terrain(number: IslandNumber, coast: Frozen<Coast>) {
  live shore = drawing.pairs(coast.corners)
  live rough_shore = drawing.pairs(drawing.thinned(coast.corners, 6))
  live landmarks = scenery.of_island(number, drawing.thinned(coast.corners, 12))

  // A water line is the rim that's left when a wide stroke is covered by a narrower one.
  for i, distance in water_lines key i {
    <polygon class="water-line" points={@rough_shore} stroke-width={2.0 * distance + 16.0}/>
    <polygon class="water depth-{i}" points={@rough_shore} stroke-width={2.0 * distance}/>
  }
  <polygon class="surf" points={@shore}/>
  <RhumbLines/>
  <polygon class="land" points={@shore}/>
  <Landmarks landmarks={@landmarks}/>
  <CompassRose/>
  <Ship/>
}
