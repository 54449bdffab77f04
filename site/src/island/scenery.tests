import ../rules/shapes { inlet }

expect inland(inlet().corners, Point { x: 30.0, y: 40.0 }) == 50.0
expect inland(inlet().corners, Point { x: 330.0, y: 40.0 }) == -50.0

test "hills and trees are on land, and everything else is at sea" {
  shore = island.coast_of(3).corners
  landmarks = of_island(3, shore)
  for landmark in landmarks {
    expect (inland(shore, landmark.at) > 0.0) == (landmark.feature is :hill(_) | :tree)
  }

  expect landmarks.any(it => it.feature is :hill(_))
    and landmarks.any(it => it.feature is :water(_))
}
