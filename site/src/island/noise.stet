// Smooth random hills and hollows, from which an island's relief is built.
import random { Rng }
import ../rules/point { Point }

// The pattern repeats after this many cells each way.
const period = 64

pub type Noise { heights: List<F64> }

pub fn Noise.new(edit rng: Rng) -> Noise {
  Noise { heights: List.filled_by(period * period, _ => rng.float() * 2.0 - 1.0) }
}

// A height from -1 to 1, whose features are about one unit across.
pub fn Noise.at(self, point: Point) -> F64 {
  (column, row) = (point.x.floor().to_int_clamped(), point.y.floor().to_int_clamped())
  (across, down) = (ease(point.x - F64(column)), ease(point.y - F64(row)))
  north = mix(@corner(column, row), @corner(column + 1, row), across)
  south = mix(@corner(column, row + 1), @corner(column + 1, row + 1), across)
  mix(north, south, down)
}

// Layers of noise, each twice as fine as the last and `roughness` times as tall.
pub fn Noise.layered(self, point: Point, layers: Int, roughness: F64) -> F64 {
  var total = 0.0, weight = 1.0, sample = point
  for _ in 0..layers {
    total += weight * @at(sample)
    weight *= roughness

    // Each layer is turned and shifted too, so that the grid doesn't show.
    sample = Point {
      x: 1.6 * sample.x - 1.2 * sample.y + 17.3,
      y: 1.2 * sample.x + 1.6 * sample.y + 5.1,
    }
  }

  total
}

fn Noise.corner(self, column: Int, row: Int) -> F64 {
  @heights[row.floor_mod(period) * period + column.floor_mod(period)]
}

fn ease(share: F64) -> F64 { share * share * (3.0 - 2.0 * share) }

fn mix(from: F64, to: F64, share: F64) -> F64 { from + (to - from) * share }
