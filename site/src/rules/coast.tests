import ./shapes { coast_through, inlet, square }

expect square().length == 4000
expect inlet().length == 5200

// A zigzag of 99 diagonals, and a line back. Rounding each side up would make it 298.
expect coast_through(List.filled_by(100, i => (i, i % 2))).length == 240

test "a place is measured along the shore, and wraps around at the flag" {
  expect square().point_at(0) == Point {}
  expect square().point_at(1250) == Point { x: 1000.0, y: 250.0 }
  expect square().point_at(3500) == Point { x: 0.0, y: 500.0 }
  expect square().point_at(4250) == Point { x: 250.0, y: 0.0 }
}

expect square().span(700, 1400) == 500

test "a ruler crosses a plain shore once ahead and once behind" {
  expect square().crossings(700, 500) == [1400, 200]
}

test "a ruler crosses both sides of an inlet, and the shore beyond it" {
  // They're at (300, 500), (500, 458), (800, 0) and (0, 400).
  expect inlet().crossings(300, 500) == [800, 1242, 2000, 4800]
}

expect square().crossings(0, 1500).is_empty()

test "skipping ahead finds the same crossing as trying every place" (
  corners: [(u8, u8)],
  pivot: u8,
  ruler: u8,
) {
  coast = coast_through([(0, 0), (90, 0), (40, 70)] + corners.map(((x, y)) => (Int(x), Int(y))))
  (start, end) = (Int(pivot), Int(pivot) + coast.length)
  var expected: Int? = none
  for place in reverse start..end {
    if coast.span(pivot, place) == Int(ruler) { expected = place }
  }

  expect coast.first_crossing(pivot, ruler, start, end) == expected
}

test "a piece of shore has its two ends and the corners between them" {
  expect square().between(500, 1500).map(p => (p.x, p.y))
    == [(500.0, 0.0), (1000.0, 0.0), (1000.0, 500.0)]
  expect square().between(3000, 4000).map(p => (p.x, p.y)) == [(0.0, 1000.0), (0.0, 0.0)]
  expect square().between(1000, 1000).size == 2
}

test "a side of no length, or of less than one unit, holds no place of its own" {
  coast = Coast([Point {}, Point {}, Point { x: 2.25 }, Point { x: 2.75 }, Point { x: 4.0 }])
  expect coast.length == 8
  expect List.filled_by(9, place => coast.point_at(place).x.round_to(6))
    == [0.0, 1.0, 2.0, 3.0, 4.0, 3.0, 2.0, 1.0, 0.0]
}
