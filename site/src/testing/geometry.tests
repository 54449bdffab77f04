// Measures what the chart has drawn.
import test_tabs { BrowserTab, css }

// The corners of a polyline, in miles.
pub fn corners(tab: BrowserTab, selector: Str) -> List<(F64, F64)> {
  points = tab.attribute(css(selector), "points") else panic("{selector} has no points")
  points.split(' ').list().map(point => {
    (x, some(y)) = point.cut(',') else panic("a point has no comma")
    (number(x) / 100.0, number(y) / 100.0)
  })
}

pub fn number(text: Str) -> F64 {
  text.replace(",", "").to_float() else panic("{text} isn't a number")
}

pub fn distance(from: (F64, F64), to: (F64, F64)) -> F64 { (to.0 - from.0).hypot(to.1 - from.1) }

pub fn length_of(line: [(F64, F64)]) -> F64 {
  List.filled_by(line.size - 1, i => distance(line[i], line[i + 1])).sum()
}
