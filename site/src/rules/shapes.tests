// Coasts that are simple enough to work out by hand.
import ./coast { Coast }
import ./point { Point }

pub fn coast_through(corners: [(Int, Int)]) -> Coast {
  Coast(corners.map(((x, y)) => Point { x: F64(x), y: F64(y) }))
}

// Each side is ten miles long.
pub fn square() -> Coast { coast_through([(0, 0), (1000, 0), (1000, 1000), (0, 1000)]) }

// The square, with an inlet cut into its north side. That's two miles wide and six miles deep.
pub fn inlet() -> Coast {
  coast_through([
    (0, 0), (300, 0), (300, 600), (500, 600), (500, 0), (1000, 0), (1000, 1000), (0, 1000),
  ])
}

// A square that's large enough for a whole survey, with sides of 96 miles.
pub fn wide_square() -> Coast { coast_through([(0, 0), (9600, 0), (9600, 9600), (0, 9600)]) }
