// Ways for a page test to play, using only what the page shows.
import json
import test_tabs { BrowserTab, css, open_tab, wait }
import ../rules/journal { Journal }
import ./reading { can_walk_on, is_walking }
import ./stored { journal_key }

// The simulated browser has no sound, so a test that makes any has to move to Chromium, which is
// many times slower.
pub fn open_muted(island: Int) -> BrowserTab {
  tab = open_tab("/?island={island}")
  tab.set_frame_rate(20)
  if tab.attribute("Mute", "aria-pressed") != "true" { tab.click("Mute") }
  tab
}

// Opens a survey that the tab had saved.
pub fn open_saved(journal: Journal) -> BrowserTab {
  tab = open_muted(journal.island)
  restore(tab, journal)
  tab
}

pub fn restore(tab: BrowserTab, journal: Journal) {
  tab.store(:tab, journal_key, json.encode(journal))
  tab.reload()
}

// Opens an island and begins its first day.
pub fn set_out(island: Int) -> BrowserTab {
  tab = open_muted(island)
  tab.click("Begin the survey")
  tab
}

// Begins island 3 and walks on to its first choice, which is 64 miles in with light for 5 more
// steps.
pub fn at_first_choice() -> BrowserTab {
  tab = set_out(3)
  tab.press("w")
  tab
}

pub fn wait_for(tab: BrowserTab, selector: Str) {
  for _ in 0..400 {
    if tab.count(css(selector)) > 0 { return }
    wait(50ms)
  }

  panic("the page never showed {selector}")
}

// Waits until the point rests on a crossing of this kind, or on the only one that's open.
pub fn step(tab: BrowserTab, kind: Str) {
  wait_for(tab, ".current.resting:is(.{kind}, .only_way)")
  tab.press("space")
}

pub fn slip(tab: BrowserTab) {
  wait_for(tab, ".current.refused")
  tab.press("space")
}

// Steps until the day ends, and returns how many steps that took.
pub fn walk_lap(tab: BrowserTab, kind: Str) -> Int {
  var steps = 0
  while is_walking(tab) {
    step(tab, kind)
    steps += 1
  }

  steps
}

// The same by hand, which takes far fewer frames.
pub fn walk_lap_by_hand(tab: BrowserTab, kind: Str) {
  tab.click("By hand")
  tab.set_frame_rate(10)
  while is_walking(tab) { step_by_hand(tab, kind) }
}

pub fn step_by_hand(tab: BrowserTab, kind: Str) {
  wait_for(tab, ".current")
  while tab.count(css(".current:is(.{kind}, .only_way)")) == 0 { tab.press("right") }
  tab.press("space")
}

pub fn sleep_on_it(tab: BrowserTab) {
  wait(2s)
  tab.press("space")
}

// Closes some laps by the short cuts, in as few presses as it can.
pub fn hurry_through(tab: BrowserTab, laps: Int) {
  tab.click("By hand")
  tab.set_frame_rate(10)
  for _ in 0..laps {
    if not is_walking(tab) { sleep_on_it(tab) }
    while is_walking(tab) { hurry_on(tab) }
  }
}

// One press by hand, which takes the short cut at a choice and otherwise walks on.
pub fn hurry_on(tab: BrowserTab) {
  if can_walk_on(tab) { tab.press("w") } else { step_by_hand(tab, "short_cut") }
}

// Leaves a kept survey of two long ways and a slip, with no tab open on it.
pub fn break_off_on_island_3() {
  tab = set_out(3)
  for _ in 0..2 { step(tab, "long_way") }
  slip(tab)
  tab.close()
}
