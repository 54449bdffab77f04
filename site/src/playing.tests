// Ways for a page test to play, using only what the page shows.
import test_tabs { BrowserTab, css, wait }

pub fn wait_for(tab: BrowserTab, selector: Str) {
  for _ in 0..400 {
    if tab.count(css(selector)) > 0 { return }
    wait(50ms)
  }

  panic("the page never showed {selector}")
}

// Waits until the point rests on a crossing of this kind, or on the only one that's open.
pub fn step(tab: BrowserTab, kind: Str) {
  wait_for(tab, "svg:has(.rest) .current:is(.{kind}, .only_way)")
  tab.press("space")
}

// The corners of a polyline, in miles.
pub fn corners(tab: BrowserTab, selector: Str) -> List<(F64, F64)> {
  points = tab.attribute(css(selector), "points") else panic("{selector} has no points")
  points.split(' ').list().map(point => {
    (x, some(y)) = point.cut(',') else panic("a point has no comma")
    (number(x) / 100.0, number(y) / 100.0)
  })
}

pub fn number(text: Str) -> F64 { text.replace(",", "").to_float() else panic("{text} isn't a number") }

pub fn distance(from: (F64, F64), to: (F64, F64)) -> F64 { (to.0 - from.0).hypot(to.1 - from.1) }
