// Ways for a page test to play, using only what the page shows.
import json
import test_tabs { BrowserTab, css, open_tab, wait }
import ./rules/journal { Journal }

// The simulated browser has no sound, so a test that makes any has to move to Chromium, which is
// many times slower.
pub fn open_muted(island: Int) -> BrowserTab {
  tab = open_tab("/?island={island}")
  tab.set_frame_rate(20)
  if tab.attribute("Mute", "aria-pressed") != "true" { tab.click("Mute") }
  tab
}

// Opens a survey that the tab had saved.
pub fn open_saved(journal: Journal) -> BrowserTab {
  tab = open_muted(journal.island)
  restore(tab, journal)
  tab
}

pub fn restore(tab: BrowserTab, journal: Journal) {
  tab.store(:tab, "paid-by-the-mile.journal", json.encode(journal))
  tab.reload()
}

// Opens an island and begins its first day.
pub fn set_out(island: Int) -> BrowserTab {
  tab = open_muted(island)
  tab.click("Begin the survey")
  tab
}

pub fn wait_for(tab: BrowserTab, selector: Str) {
  for _ in 0..400 {
    if tab.count(css(selector)) > 0 { return }
    wait(50ms)
  }

  panic("the page never showed {selector}")
}

// Waits until the point rests on a crossing of this kind, or on the only one that's open.
pub fn step(tab: BrowserTab, kind: Str) {
  wait_for(tab, ".current.resting:is(.{kind}, .only_way)")
  tab.press("space")
}

pub fn slip(tab: BrowserTab) {
  wait_for(tab, ".current.refused")
  tab.press("space")
}

pub fn is_walking(tab: BrowserTab) -> Bool { tab.count(css(".today")) == 1 }

// Steps until the day ends, and returns how many steps that took.
pub fn walk_lap(tab: BrowserTab, kind: Str) -> Int {
  var steps = 0
  while is_walking(tab) {
    step(tab, kind)
    steps += 1
  }

  steps
}

// The same by hand, which takes far fewer frames.
pub fn walk_lap_by_hand(tab: BrowserTab, kind: Str) {
  tab.click("By hand")
  tab.set_frame_rate(10)
  while is_walking(tab) { step_by_hand(tab, kind) }
}

pub fn step_by_hand(tab: BrowserTab, kind: Str) {
  wait_for(tab, ".current")
  while tab.count(css(".current:is(.{kind}, .only_way)")) == 0 { tab.press("right") }
  tab.press("space")
}

pub fn sleep_on_it(tab: BrowserTab) {
  wait(2s)
  tab.press("space")
}

// Closes some laps by the short cuts, in as few presses as it can.
pub fn hurry_through(tab: BrowserTab, laps: Int) {
  tab.click("By hand")
  tab.set_frame_rate(10)
  for _ in 0..laps {
    if not is_walking(tab) { sleep_on_it(tab) }
    while is_walking(tab) { hurry_on(tab) }
  }
}

// One press by hand, which takes the short cut at a choice and otherwise walks on.
pub fn hurry_on(tab: BrowserTab) {
  is_at_choice = tab.attribute("Walk on", "aria-disabled") == "true"
  if is_at_choice { step_by_hand(tab, "short_cut") } else { tab.press("w") }
}

pub const carrying_on = "Carrying on where you left off."

// The day and lap, the miles measured, and the light that's left.
pub fn progress(tab: BrowserTab) -> List<Text> {
  tab.texts(css(".today h2"))
    + tab.texts(css("dl div:last-child dd"))
    + tab.texts(css(".today figcaption span:first-child"))
}

pub fn on_day_one(miles: Int, light: Int) -> List<Text> {
  ["Day 1 of 5 Lap 1 of 4", "{miles} miles", "Light for {light} more steps"]
}

// All that the book says of a survey: its laps, day, place, light and pay.
pub type Shown = List<Text>

pub fn shown(tab: BrowserTab) -> Shown {
  tab.texts(css(".field-book :is(h2, figcaption, dd, .sum, .ledger td, .pay)"))
}

pub const opening_page: Shown = ["How long is this coast?"]

pub fn is_finished(tab: BrowserTab) -> Bool { tab.is_visible("Survey it again") }

// The corners of a polyline, in miles.
pub fn corners(tab: BrowserTab, selector: Str) -> List<(F64, F64)> {
  points = tab.attribute(css(selector), "points") else panic("{selector} has no points")
  points.split(' ').list().map(point => {
    (x, some(y)) = point.cut(',') else panic("a point has no comma")
    (number(x) / 100.0, number(y) / 100.0)
  })
}

pub fn number(text: Str) -> F64 {
  text.replace(",", "").to_float() else panic("{text} isn't a number")
}

pub fn distance(from: (F64, F64), to: (F64, F64)) -> F64 { (to.0 - from.0).hypot(to.1 - from.1) }

pub fn length_of(line: [(F64, F64)]) -> F64 {
  List.filled_by(line.size - 1, i => distance(line[i], line[i + 1])).sum()
}

// Each line of the audit that the book shows, once the auditors have had time for every lap.
pub fn findings(tab: BrowserTab) -> List<Text> {
  wait(100ms)
  tab.texts(css(".findings :is(p, li)"))
}

// In each window, the three misses' numbers are large enough, in the frame, and clear of each other
// and of the keys and buttons.
pub fn expect_readable_numbers(tab: BrowserTab) {
  for width in [320, 390, 667, 760, 761, 844, 1001, 1280, 2560] {
    for height in [390, 568, 800, 1440] {
      tab.resize(width, height)
      wait(100ms)
      (tags, frame) = (tab.bounding_boxes(css(".number-tag")), tab.bounding_box(css(".frame")))
      covers = tab.bounding_boxes(css(".route-key, .key, .zoomable-buttons"))
      expect tags.size == 3
      for i, tag in tags {
        expect tag.width >= 17.0 and covers.all(cover => not cover.overlaps(tag))
        expect frame.x < tag.x and tag.x + tag.width < frame.x + frame.width
        expect frame.y < tag.y and tag.y + tag.height < frame.y + frame.height
        expect tags[..i].all(other => distance((other.x, other.y), (tag.x, tag.y)) > tag.width)
      }
    }
  }
}
