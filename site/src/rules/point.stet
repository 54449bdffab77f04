// A place on the chart, in hundredths of a mile. The y axis points south, as it does in SVG.
pub data Point { x: F64 = 0.0, y: F64 = 0.0 }
pub Point is vector

// An angle of 0 is east, and angles grow clockwise.
pub fn Point.polar(radius: F64, angle: F64) -> Point {
  Point { x: radius * angle.cos(), y: radius * angle.sin() }
}

pub fn Point.length(self) -> F64 { (@x * @x + @y * @y).sqrt() }

pub fn Point.distance_to(self, other: Point) -> F64 { (other - self).length() }

pub fn Point.angle_to(self, other: Point) -> F64 { (other.y - @y).atan2(other.x - @x) }

// The point that lies `share` of the way from this one to `other`.
pub fn Point.toward(self, other: Point, share: F64) -> Point { self + (other - self) * share }
