// The proofs that no crossing is missed have `has_no_jumps` as their condition. This checks it of
// every pair of places on every island.
import /site/src/rules/coast { Coast }
import /site/src/rules/point { Point }
import /site/src/rules/survey { first_ruler }
import /site/src/island/island { IslandNumber, island_count }

// This is far more than the error in any distance on the chart.
const hair = 1e-9

// Each pivot and place where the span changes by two on going one unit along the shore.
//
// That takes a true change within a hair of one whole unit. So the step has to be straight, and
// point at the pivot to within 0.00005 radians, which misses by less than a unit across the chart.
fn jumps(coast: Coast) -> List<(Int, Int)> {
  points = List.filled_by(coast.length, place => coast.point_at(place))
  var found = List<(Int, Int)>(), way = Point {}, pivots = List<Int>()
  for place, point in points {
    next = points[(place + 1) % points.size]
    step = next - point
    if step.length() > 1.0 + hair { panic("two neighboring places are over a unit apart") }
    if step.distance_to(way) > hair {
      way = step
      pivots = if step.length() > 1.0 - hair { in_line(points, point, way) } else { [] }
    }

    for pivot in pivots {
      (from, to) = (points[pivot].distance_to(point), points[pivot].distance_to(next))
      if (from.round() - to.round()).abs() > 1.0 { found.push((pivot, place)) }
    }
  }

  found
}

// The places that are within a unit of the line that runs through `start` along `way`.
fn in_line(points: [Point], start: Point, way: Point) -> List<Int> {
  var found = List<Int>(), place = 0
  while place < points.size {
    offset = points[place] - start
    miss = (offset.x * way.y - offset.y * way.x).abs()
    if miss < 1.0 { found.push(place) }
    place += max(1, (miss - 1.0).to_int_clamped())
  }

  found
}

test "the search finds the same jumps as trying every pair, on a shore that has some" {
  // The two ends of one side are in line, but half a unit out of step. Askew, they round unevenly.
  corners = [
    (0.0, 0.0), (60.0, 0.0), (60.0, 9.25), (80.0, 9.25), (80.0, 0.0), (140.0, 0.0), (70.0, 90.0),
  ]
  coast = Coast(corners.map(((x, y)) => Point { x: 0.6 * x - 0.8 * y, y: 0.8 * x + 0.6 * y }))
  var all = List<(Int, Int)>()
  for place in 0..coast.length {
    for pivot in 0..coast.length {
      if (coast.span(pivot, place) - coast.span(pivot, place + 1)).abs() > 1 {
        all.push((pivot, place))
      }
    }
  }

  expect not all.is_empty() and jumps(coast) == all
}

fn main() -> u8 {
  for count in 1..=island_count {
    coast = island.coast_of(IslandNumber.of(count) else panic("no such island"))
    if jumps(coast).first() is some((pivot, place)) {
      Log.line("On island {count}, the span from {pivot} jumps after {place}.")
      return 1
    }

    if coast.first_crossing(0, first_ruler, 0, coast.length) is none {
      Log.line("On island {count}, no shore is a first ruler from the flag.")
      return 1
    }
  }

  Console.print("No span jumps on any island, and each has room for a first step.")
  0
}
