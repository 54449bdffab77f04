import ../chart/drawing
import ../rules/shapes { inlet }

expect inland(inlet().corners, Point { x: 30.0, y: 40.0 }) == 50.0
expect inland(inlet().corners, Point { x: 330.0, y: 40.0 }) == -50.0

test "hills and trees are on land, and everything else is at sea" {
  shore = island.coast_of(3).corners
  landmarks = of_island(3, shore)
  for landmark in landmarks {
    expect (inland(shore, landmark.at) > 0.0) == (landmark.feature is :hill(_) | :tree)
  }

  expect landmarks.any(it => it.feature is :hill(_))
    and landmarks.any(it => it.feature is :water(_))
}

// A sounding's two digits take up less than 150 by 140, even in a wide typeface.
test "no two soundings overlap" (number: IslandNumber) {
  shore = drawing.thinned(island.coast_of(number).corners, 12)
  soundings = of_island(number, shore).filter(it => it.feature is :sounding(_)).map(it => it.at)
  expect soundings.size > 20
  for i, at in soundings {
    expect soundings[..i].all(
      other => (at.x - other.x).abs() > 150.0 or (at.y - other.y).abs() > 140.0
    )
  }
}
