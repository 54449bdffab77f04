// Follows the line where some relief meets the sea.
//
// The relief is sampled on a lattice of triangles. The line enters each triangle by one side and
// leaves by another, so it always closes and can never cross itself.
import ../rules/point { Point }

// Columns run east, and each row is shifted half a column from the one above it.
data Node { column: Int, row: Int }

// A side of a triangle, with one end on land and the other in the sea.
data Side { land: Node, sea: Node }

// The longest shore that's met on the way from `-radius` to `radius` along the x axis. It runs
// clockwise from the west. Land is where `height` is positive, and there must be none at `radius`.
pub fn longest(radius: F64, spacing: F64, height: fn(Point) -> F64) -> List<Point> {
  columns = (radius / spacing).ceil().to_int_clamped()
  var best = List<Point>(), seen = Set<Side>()
  for column in -columns..columns {
    side = Side { sea: Node { column, row: 0 }, land: Node { column: column + 1, row: 0 } }
    is_landfall = height(side.sea.point(spacing)) <= 0.0 and height(side.land.point(spacing)) > 0.0
    if not is_landfall or seen.has(side) { continue }
    shore = follow(side, spacing, edit seen, height)
    if shore.size > best.size { best = shore }
  }

  best
}

fn follow(
  start: Side,
  spacing: F64,
  edit seen: Set<Side>,
  height: fn(Point) -> F64,
) -> List<Point> {
  var shore = List<Point>(), side = start
  var above = height(side.land.point(spacing)), below = height(side.sea.point(spacing))
  loop {
    if side.land.row == 0 and side.sea.row == 0 { seen.add(side) }

    // The line keeps clear of the nodes, where it could touch itself.
    share = (above / (above - below)).clamp(0.1, 0.9)
    shore.push(side.land.point(spacing).toward(side.sea.point(spacing), share))

    next = side.apex()
    next_height = height(next.point(spacing))
    if next_height > 0.0 {
      (side.land, above) = (next, next_height)
    } else {
      (side.sea, below) = (next, next_height)
    }

    if side == start { return shore }
  }
}

// The third node of the triangle ahead, for someone who walks with the land on their right.
fn Side.apex(self) -> Node {
  (columns, rows) = (@sea.column - @land.column, @sea.row - @land.row)
  Node { column: @land.column - rows, row: @land.row + columns + rows }
}

fn Node.point(self, spacing: F64) -> Point {
  Point { x: F64(@column) + F64(@row) / 2.0, y: F64(@row) * 0.75.sqrt() } * spacing
}
