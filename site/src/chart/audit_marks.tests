import test_tabs { BrowserTab, css, wait }
import ../testing/geometry { corners, distance, length_of, number }
import ../testing/playing { open_saved, sleep_on_it }
import ../testing/reading { findings }
import ../testing/voyages { before_last_move, faultless, played, pressed }

with test_tabs

// The middle of a ring, in miles. The rings count from 1.
fn ring_at(tab: BrowserTab, ring: Int) -> (F64, F64) {
  target = css(".ring-{ring}")
  (some(x), some(y)) = (tab.attribute(target, "cx"), tab.attribute(target, "cy")) else {
    panic("a ring has no middle")
  }

  (number(x) / 100.0, number(y) / 100.0)
}

// In each window, the three misses' numbers are large enough, in the frame, and clear of each other
// and of the keys and buttons.
fn expect_readable_numbers(tab: BrowserTab) {
  for width in [320, 390, 667, 760, 761, 844, 1001, 1280, 2560] {
    for height in [390, 568, 800, 1440] {
      tab.resize(width, height)
      wait(100ms)
      (tags, frame) = (tab.bounding_boxes(css(".number-tag")), tab.bounding_box(css(".frame")))
      covers = tab.bounding_boxes(css(".route-key, .key, .zoomable-buttons"))
      expect tags.size == 3
      for i, tag in tags {
        expect tag.width >= 17.0 and covers.all(cover => not cover.overlaps(tag))
        expect frame.x < tag.x and tag.x + tag.width < frame.x + frame.width
        expect frame.y < tag.y and tag.y + tag.height < frame.y + frame.height
        expect tags[..i].all(other => distance((other.x, other.y), (tag.x, tag.y)) > tag.width)
      }
    }
  }
}

test "the route parts from the outline at the ring, and goes to the better crossing" {
  tab = open_saved(pressed(3, "SSSSS").journal)
  expect findings(tab).size == 2 and tab.texts(css(".number-tag")) == ["1"]
  (route, stops) = (corners(tab, ".route"), corners(tab, ".steps"))
  expect route[..5] == stops[..5] and route[5] != stops[5] and route.last() == stops[0]
  expect length_of(route).is_near(185.81, 0.02)
  expect distance(ring_at(tab, 1), stops[4]) < 0.01
  expect corners(tab, ".better-step") == route[4..6] and tab.count(css(".better .long_way")) == 1
  expect tab.texts(css(".route-key span")) == ["Your outline", "Auditors' route"]
  expect tab.attribute(css(".route"), "stroke-dasharray") is not none
  expect tab.attribute(css(".steps"), "stroke-dasharray") is none

  sleep_on_it(tab)
  expect tab.count(css(".audit-marks, .route-key")) == 0
}

test "nothing is drawn for a lap with no miss, a lost lap or an open one" {
  tab = open_saved(
    each(
      pressed(3, "xxSSSSL").journal,
      pressed(1, "xLLLLLL").journal,
      before_last_move(pressed(3, "SSSSS")),
    )
  )
  wait(1s)
  expect tab.count(css(".audit-marks, .route-key")) == 0
}

test "earlier laps fade, so that it's plain which outline is audited" {
  tab = open_saved(pressed(3, "SSSSS/{"S".repeat(13)}").journal)
  expect findings(tab).size > 1
  expect tab.count(css(".faint .outline.lap-1")) == 1 and tab.count(css(".faint .outline")) == 1
}

test "a slip's ring shares a stop with a step's, and only steps have a better crossing" {
  tab = open_saved(pressed(1, "xSSSSS").journal)
  expect findings(tab).size == 4 and tab.texts(css(".number-tag")) == ["1", "2", "3"]
  stops = corners(tab, ".steps")
  for (ring, stop) in [(1, 0), (2, 0), (3, 1)] {
    expect distance(ring_at(tab, ring), stops[stop]) < 0.01
  }

  expect tab.attribute(css(".ring-1"), "r") != tab.attribute(css(".ring-2"), "r")
  expect tab.count(css(".better")) == 2 and tab.count(css(".better .middle_way")) == 1
}

test "numbers that share a stop can be read in a window of any shape" {
  set_time_limit(3m)
  tab = open_saved(pressed(1, "xSSSSS").journal)
  tab.set_reduced_motion(true)
  expect findings(tab).size == 4
  expect_readable_numbers(tab)
}

test "picking out a lap shows its audit, until it's put back or another is picked" {
  tab = open_saved(played(1, [:hasty, :hasty, :hasty, :hasty]).journal)
  expect findings(tab).is_empty() and tab.count(css(".audit-marks, .route-key")) == 0
  expect tab.is_visible("Pick out a lap in the key to see its audit.")

  tab.click(css(".key .lap-4"))
  expect findings(tab) == [
    "This lap could have paid £480.00.",
    "Step 41 cost £16.00. The long way was better.",
    "Step 46 cost £16.00. The long way was better.",
    "Step 86 cost £16.00. The long way was better.",
    "12 other misses cost £72.07.",
  ]
  expect length_of(corners(tab, ".route")).is_near(480.0, 0.1)
  stops = corners(tab, ".lap-4 .steps")
  for (ring, step) in [(1, 41), (2, 46), (3, 86)] {
    expect distance(ring_at(tab, ring), stops[step - 1]) < 0.01
  }

  tab.click(css(".key .lap-1"))
  expect findings(tab)[0] == "This lap could have paid £242.37."
  expect length_of(corners(tab, ".route")).is_near(242.37, 0.02)
  expect tab.count(css(".route-key.lap-1")) == 1

  tab.click(css(".key .lap-1"))
  expect findings(tab).is_empty() and tab.count(css(".audit-marks, .route-key")) == 0
}

test "the auditors' own route misses nothing on any lap, and adds nothing to the chart" {
  tab = open_saved(faultless(3).journal)
  expect tab.texts(css(".key strong")) == ["185.81", "271.90", "368.00", "463.22"]
  expect tab.texts(css(".ledger tbody td:nth-child(2)")) == ["5", "16", "45", "115"]
  for lap in 1..=4 {
    tab.click(css(".key .lap-{lap}"))
    expect findings(tab) == ["Not a penny missed."]
    expect tab.count(css(".audit-marks, .route-key")) == 0
  }
}

test "the numbers can be read on the finished chart too, and keep their size as it's zoomed" {
  set_time_limit(3m)
  tab = open_saved(played(1, [:hasty, :hasty, :hasty, :hasty]).journal)
  tab.set_reduced_motion(true)
  tab.click(css(".key .lap-4"))
  expect findings(tab).size == 5
  expect_readable_numbers(tab)

  width = tab.bounding_boxes(css(".number-tag"))[0].width
  tab.click("Zoom in")
  wait(1s)
  expect tab.bounding_boxes(css(".number-tag"))[0].width.is_near(width, 0.5)
}
