// Makes the island that goes with a number. The same number always gives the same island.
import random { Rng }
import ../rules/coast { Coast, mile }
import ../rules/point { Point }
import ./noise { Noise }
import ./shoreline

pub const island_count = 999

pub type IslandNumber = Int where 1 <= it <= island_count

// Every island is scaled to reach just this far from the middle of its chart.
pub const radius = F64(40 * mile)

// The relief is made at a scale where the island's radius is about 1.
const lattice_spacing = 0.01
const open_sea = 2.0
const least_area = 1.2
const least_corners = 4200

pub fn coast_of(number: IslandNumber) -> Coast {
  var rng = random.new(number)
  loop {
    noise = Noise(edit rng)
    shore = shoreline.longest(open_sea, lattice_spacing, point => height(noise, point))

    // Some relief gives a shore that's too smooth, or inlets that meet and leave only fragments.
    if shore.size >= least_corners and area(shore) >= least_area { return Coast(fitted(shore)) }
  }
}

// A dome that's roughened by hills, and cut by winding inlets which shallow toward its middle.
fn height(noise: Noise, point: Point) -> F64 {
  distance = point.length()
  dome = 1.0 - distance * distance
  hills = noise.layered(point * 1.5, 7, 0.7)
  lochs = channel(noise, point * 2.3 + Point { x: 31.0 })
  creeks = channel(noise, point * 6.0 + Point { y: 23.0 })
  dome + 0.25 + 0.45 * hills - (1.15 * lochs + 0.5 * creeks) * min(distance * 1.2, 1.0)
}

// This is 1 along the lines where the noise is zero, and falls to 0 on each side of them.
fn channel(noise: Noise, point: Point) -> F64 {
  max(0.0, 1.0 - noise.layered(point, 4, 0.5).abs() / 0.36)
}

// This is positive for a shore that runs clockwise, and so is negative for a lake's.
fn area(shore: [Point]) -> F64 {
  var twice = 0.0
  for i, corner in shore {
    next = shore[(i + 1) % shore.size]
    twice += corner.x * next.y - next.x * corner.y
  }

  twice / 2.0
}

fn fitted(shore: [Point]) -> List<Point> {
  var low = shore[0], high = shore[0]
  for corner in shore {
    low = Point { x: min(low.x, corner.x), y: min(low.y, corner.y) }
    high = Point { x: max(high.x, corner.x), y: max(high.y, corner.y) }
  }

  middle = low.toward(high, 0.5)
  scale = 2.0 * radius / max(high.x - low.x, high.y - low.y)
  shore.map(corner => (corner - middle) * scale)
}
