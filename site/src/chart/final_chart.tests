import test_tabs { BoundingBox, BrowserTab, css, open_blank_tab }
import ../testing/geometry { corners, distance, length_of, number }
import ../testing/playing { open_saved, restore, set_out, sleep_on_it, slip, walk_lap_by_hand }
import ../testing/voyages { after_days, begin_day, lose_day, played }

with test_tabs

// A lap's steps, gap and length, measured from its outline on the chart.
fn measure(tab: BrowserTab, lap: Int, ruler: Int) -> (Int, F64, F64) {
  stops = corners(tab, ".lap-{lap} .steps")
  for i in 1..stops.size {
    expect distance(stops[i - 1], stops[i]).is_near(F64(ruler), 0.01)
  }

  gap = length_of(corners(tab, ".lap-{lap} .gap")).round_to(2)
  (stops.size - 1, gap, F64((stops.size - 1) * ruler) + gap)
}

test "the key, the ledger and the pay all agree with the four outlines" {
  set_time_limit(5m)
  tab = set_out(3)
  shore = tab.attribute(css(".land"), "points")
  for kind in ["long_way", "short_cut", "short_cut", "short_cut"] {
    walk_lap_by_hand(tab, kind)
    sleep_on_it(tab)
  }

  expect tab.attribute(css(".land"), "points") == shore
  var lengths = List<F64>()
  for i, ruler in [32, 16, 8, 4] {
    (steps, gap, length) = measure(tab, i + 1, ruler)
    expect tab.texts(css(".ledger tr:has(.lap-{i + 1}) td"))
      == ["{i + 1}", "{steps}", "{ruler}", gap.to_fixed(2), length.to_fixed(2)]
    expect tab.texts(css(".key button"))[i] == "by {ruler} miles {length.to_fixed(2)}"
    lengths.push(length)
  }

  expect lengths == lengths.sorted()
  expect tab.texts(css(".pay strong"))[0].replace(",", "") == "£{lengths.sum().to_fixed(2)}"
  factor = (lengths[3] / lengths[0]).cbrt()
  expect tab.has_text(css(".moral"), "grew about {(factor * 100.0 - 100.0).to_fixed(0)}% each")
  expect tab.texts(css(".moral strong"))[0] == (1.0 + factor.log2()).to_fixed(2)
  expect tab.is_visible("Honest to a fault")

  // Only the first lap took the long way, so it alone can beat the short cuts.
  rival = set_out(3)
  walk_lap_by_hand(rival, "short_cut")
  extra = lengths[0] - measure(rival, 1, 32).2
  expect tab.is_visible("That's £{extra.to_fixed(2)} more than the short cuts would have paid.")
}

fn lose_days(tab: BrowserTab, count: Int) {
  tab.click("Brisk")
  for _ in 0..count {
    while tab.count(css(".too_late")) == 0 { slip(tab) }
    tab.click("Make camp")
    sleep_on_it(tab)
  }
}

test "the key picks out one lap of those that closed, and lets it go again" {
  set_time_limit(5m)
  tab = set_out(3)
  for _ in 0..2 {
    walk_lap_by_hand(tab, "short_cut")
    sleep_on_it(tab)
  }

  lose_days(tab, 3)
  expect tab.is_visible("You closed 2 of the 4 laps.") and tab.count(css(".outline")) == 2
  tab.click(css(".key .lap-2"))
  expect tab.count(css(".faint .lap-1")) == 1 and tab.count(css(".faint")) == 1
  tab.click(css(".key .lap-2"))
  expect tab.count(css(".faint")) == 0
}

test "five lost days leave an empty chart and no pay" {
  set_time_limit(2m)
  tab = set_out(3)
  lose_days(tab, 5)
  expect tab.is_visible("Out of days") and tab.is_visible("No lap has closed.")
  expect tab.texts(css(".pay strong")) == ["£0.00"]
    and tab.count(css(".outline, .key, .moral")) == 0
}

test "each bar in the key is as long as its lap, in proportion, and all four fit a phone" {
  set_time_limit(2m)
  tab = open_saved(played(3, [:hasty, :hasty, :hasty, :hasty]).journal)
  bars = tab.bounding_boxes(css(".bar")).map(bar => bar.width)
  lengths = tab.texts(css(".key strong")).map(text => number(text))
  for i in 0..4 {
    expect (bars[i] / bars[3]).is_near(lengths[i] / lengths[3], 0.01)
  }

  tab.resize(360, 640)
  expect tab.bounding_boxes(css(".key button")).all(entry => entry.x + entry.width < 360.0)
}

fn is_within(inner: BoundingBox, outer: BoundingBox) -> Bool {
  outer.x <= inner.x
    and inner.x + inner.width <= outer.x + outer.width
    and outer.y <= inner.y
    and inner.y + inner.height <= outer.y + outer.height
}

fn expect_in_view(tab: BrowserTab, part: BoundingBox) {
  expect is_within(part, tab.bounding_box(css(".zoomable")))
  expect not part.overlaps(tab.bounding_box(css(".key")))
  expect not part.overlaps(tab.bounding_box(css(".zoomable-buttons")))
}

fn expect_four_lengths(tab: BrowserTab) {
  lengths = tab.bounding_boxes(css(".key strong"))
  expect lengths.size == 4 and not tab.overflows_horizontally(css(".key"))
  expect lengths.all(length => is_within(length, tab.bounding_box(css(".final-chart"))))
}

test "the key and the zoom buttons cover no shore and no outline, on a desktop or a phone" {
  set_time_limit(2m)
  tab = open_saved(played(each(122, 27), [:hasty, :hasty, :hasty, :hasty]).journal)
  for width in [1280, 390] {
    tab.resize(width, 800)
    tab.reload()
    parts = tab.bounding_boxes(css(".land, .outline"))
    expect parts.size == 5
    for part in parts { expect_in_view(tab, part) }
    expect_four_lengths(tab)
  }
}

// Every island is scaled to fit the same square, and its outlines lie within that too. The few
// pixels more are for the dots at their corners.
fn room_for_any_island(tab: BrowserTab) -> BoundingBox {
  land = tab.bounding_box(css(".land"))
  size = max(land.width, land.height) + 12.0
  BoundingBox {
    x: land.x + (land.width - size) / 2.0,
    y: land.y + (land.height - size) / 2.0,
    width: size,
    height: size,
  }
}

test "in a window of any shape, all that an island could fill is in view" {
  set_time_limit(5m)
  tab = open_blank_tab()
  if each(false, true) { tab.add_touch_screen() }
  tab.visit("/?island=122")
  restore(tab, played(122, [:hasty, :hasty, :hasty, :hasty]).journal)
  for width in [320, 390, 600, 667, 760, 761, 844, 1024, 1280, 1920, 2560] {
    for height in [320, 390, 568, 650, 800, 1080, 1440] {
      tab.resize(width, height)
      expect_in_view(tab, room_for_any_island(tab))
      expect_four_lengths(tab)
    }
  }
}

test "the chart opens in view on a phone that was scrolled down to make camp" {
  set_time_limit(2m)

  // Making camp ends a survey only on day 5, and the book offers it only when the light is short.
  var voyage = after_days(122, [:hasty, :hasty, :hasty])
  lose_day(edit voyage)
  begin_day(edit voyage)
  while voyage.survey.outlook() != :too_late { _ = voyage.make(:plant(0)) }
  tab = open_saved(voyage.journal)
  tab.resize(360, 640)
  tab.hover("New island")
  expect tab.bounding_box(css(".frame")).y < -100.0
  tab.click("Make camp")
  land = tab.bounding_box(css(".final-chart .land"))
  expect is_within(land, BoundingBox { x: 0.0, y: 0.0, width: 360.0, height: 640.0 })
}
