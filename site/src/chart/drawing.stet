// What the chart's layers share. They're all drawn in hundredths of a mile.
import ../rules/point { Point }

// The sheet is a square of this size, with the island in its middle.
pub const sheet_size = 9600.0

pub fn view_box() -> Text {
  "{-sheet_size / 2.0} {-sheet_size / 2.0} {sheet_size} {sheet_size}"
}

pub fn pair(point: Point) -> Text { "{point.x.round_to(1)},{point.y.round_to(1)}" }

// The `points` of a polygon or a polyline.
pub fn pairs(points: [Point]) -> Text { points.map(point => pair(point)).join(" ") }

// Every `step`th point, for a line that needs only the rough shape of the shore.
pub fn thinned(points: [Point], step: Int) -> List<Point> {
  require step > 0

  List.filled_by(points.size.ceil_div(step), i => points[i * step])
}
