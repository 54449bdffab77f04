// What a tab remembers of its own surveys, through reloads and links, and when it gives one up.
import random
import test_tabs { BrowserTab, css, open_tab, wait }
import ../testing/geometry { corners }
import ../testing/playing {
  open_muted, set_out, sleep_on_it, slip, step, step_by_hand, walk_lap_by_hand,
}
import ../testing/reading { is_walking }
import ../testing/stored { bests_key, journal_key }

with test_tabs

// The released game saved this. It has a slip, a camp, and then four laps played by the book.
const released_journal: Str = embed "../golden/journal.json"

test "a survey that an earlier release saved still opens, with the same laps and pay" {
  tab = open_tab("/?island=3")
  tab.store(:tab, journal_key, released_journal)
  tab.reload()
  expect tab.texts(css(".ledger tbody td:last-child")) == ["185.26", "255.22", "360.32", "461.45"]
  expect tab.texts(css(".pay strong")) == ["£1,262.25"]
}

test "a reload carries on from the same step, with the same light" {
  tab = set_out(3)
  step(tab, "long_way")
  slip(tab)
  stops = corners(tab, ".steps")
  tab.reload()
  expect corners(tab, ".steps") == stops and tab.is_visible("Light for 5 more steps")
  tab.visit("/?island=4")
  expect tab.is_visible("Begin the survey") and corners(tab, ".steps").size == 1
}

fn expect_reload_to_show(tab: BrowserTab, heading: Str) {
  (book, stops) = (tab.texts(css(".field-book section")), tab.count(css(".steps")))
  expect tab.texts(css(".field-book h2"))[0].starts_with(heading)
  tab.reload()
  expect (tab.texts(css(".field-book section")), tab.count(css(".steps"))) == (book, stops)
}

test "a reload changes nothing after a lap closes, a day begins, or camp is made" {
  set_time_limit(2m)
  tab = set_out(3)
  walk_lap_by_hand(tab, "short_cut")
  expect_reload_to_show(tab, "Home before dark")
  sleep_on_it(tab)
  expect_reload_to_show(tab, "Day 2 of 5")
  while not tab.is_visible("Make camp") { step_by_hand(tab, "long_way") }
  expect_reload_to_show(tab, "Day 2 of 5")
  tab.click("Make camp")
  expect_reload_to_show(tab, "Caught by the dark")
  sleep_on_it(tab)
  expect_reload_to_show(tab, "Day 3 of 5")
}

test "a survey is abandoned only if the player says so" {
  tab = set_out(3)
  step(tab, "long_way")
  tab.click("New island")
  tab.click("Carry on")
  step(tab, "long_way")
  expect tab.address() == "/?island=3" and corners(tab, ".steps").size == 3

  tab.click("New island")
  tab.click("Abandon it")
  expect tab.address() != "/?island=3" and tab.is_visible("Begin the survey")

  // There's nothing to lose here, so there's no question.
  second = tab.address()
  tab.click("New island")
  expect tab.address() != second
}

test "a survey is still there after a move on an island that a link led to" {
  tab = set_out(3)
  step(tab, "long_way")
  stops = corners(tab, ".steps")
  tab.visit("/?island=4")
  tab.click("Begin the survey")
  step(tab, "long_way")
  tab.back()
  expect tab.address() == "/?island=3" and corners(tab, ".steps") == stops
}

test "wherever a tab goes, each island keeps its steps until they're abandoned" {
  set_time_limit(5m)
  var rng = random.new(each(1, 2)), steps = Map<Text, Int>()
  tab = open_muted(1)
  tab.click("By hand")
  for _ in 0..30 {
    here = tab.address()
    taken = steps.get(here) else 0
    expect (here, corners(tab, ".steps").size - 1) == (here, taken)
    match rng.below(8) {
      0..=2 if taken < 3 => {
        if not is_walking(tab) { tab.click("Begin the survey") }
        step_by_hand(tab, "long_way")
        steps[here] = taken + 1
      }
      3 => {
        tab.click("New island")
        if taken > 0 { tab.click("Abandon it") }
        steps[here] = 0
      }
      else => tab.visit("/?island={1 + rng.below(3)}")
    }
  }
}

test "storage that can't be read is ignored" {
  tab = open_tab("/?island=3")
  tab.store(:tab, journal_key, `{"island": 0}`)
  tab.store(:local, bests_key, "[")
  tab.reload()
  expect tab.is_visible("Begin the survey")
}
