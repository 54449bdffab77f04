type Coordinate = Int where -4000 <= it <= 4000
type Nudge = Int where -600 <= it <= 600

// The chart is from 120 to 720 pixels across.
type Across = Int where 120 <= it <= 720

test "three tags stay apart and over the island's square, however their stops crowd" (
  x: Coordinate,
  y: Coordinate,
  nudges: [(Nudge, Nudge); 3],
  across: Across,
) {
  pixel = sheet_size / F64(across)
  spread = each(0, 1)
  stops = nudges.map(((right, down)) => Point {
    x: F64((x + spread * right).clamp(-4000, 4000)),
    y: F64((y + spread * down).clamp(-4000, 4000)),
  })

  var tags = List<Point>()
  for stop in stops {
    tag = room_near(stop, tags, stops + tags, pixel)
    expect tags.all(other => other.distance_to(tag) > 2.0 * tag_radius * pixel)
    expect max(tag.x.abs(), tag.y.abs()) + tag_radius * pixel <= island.radius
    tags.push(tag)
  }
}

test "the third tag finds room in a corner of the smallest chart" {
  (corner, pixel) = (Point { x: 3839.0, y: 3838.0 }, sheet_size / 120.0)
  stops = [corner, Point { x: 3458.0, y: 3240.0 }, corner]
  var tags = List<Point>()
  for stop in stops { tags.push(room_near(stop, tags, stops + tags, pixel)) }
  expect tags.all(tag => max(tag.x, tag.y) + tag_radius * pixel <= island.radius)
}
