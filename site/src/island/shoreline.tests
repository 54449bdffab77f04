fn cone(point: Point, x: F64, radius: F64) -> F64 { radius - point.distance_to(Point { x }) }

test "the shore of a cone is a circle, which runs clockwise from the west" {
  shore = longest(2.0, 0.05, point => cone(point, 0.0, 1.0))
  expect shore.all(corner => corner.length().is_near(1.0, 0.01))
  expect shore[0].x < -0.99 and shore[shore.size / 4].y < -0.95
}

test "an islet on the way in is passed over" {
  shore = longest(2.0, 0.05, point => max(cone(point, -1.5, 0.2), cone(point, 0.5, 1.0)))
  expect shore.all(corner => corner.distance_to(Point { x: 0.5 }).is_near(1.0, 0.01))
}

expect longest(2.0, 0.05, _ => -1.0).is_empty()
