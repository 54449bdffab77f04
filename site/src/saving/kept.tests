// What the browser keeps for other tabs, how an address finds it, and when it's discarded.
import json
import test_tabs { BrowserTab, css, open_tab, wait }
import ../testing/playing {
  break_off_on_island_3, open_muted, open_saved, restore, set_out, sleep_on_it, slip, step,
  walk_lap_by_hand,
}
import ../testing/reading {
  carrying_on, is_finished, is_walking, on_day_one, opening_page, progress, shown,
}
import ../testing/stored { bests_key, kept_key, last_played_key }
import ../testing/voyages { played }

with test_tabs

fn expect_island_3_taken_up(tab: BrowserTab) {
  expect tab.address() == "/?island=3" and progress(tab) == on_day_one(64, 4)
  expect tab.is_visible("28% round") and tab.is_visible(carrying_on)
}

test "a survey is there in a new tab after its own has closed" {
  break_off_on_island_3()
  expect_island_3_taken_up(open_tab("/?island=3"))
}

test "an address that names no island opens the kept survey that was last moved in" {
  set_time_limit(2m)
  break_off_on_island_3()
  other = set_out(4)
  step(other, "long_way")
  other.close()
  expect_island_3_taken_up(open_tab("/?island=3"))
  for address in ["/", "/?island=skye"] {
    tab = open_tab(address)
    expect tab.address() == "/?island=4" and progress(tab) == on_day_one(32, 6)
    expect tab.is_visible(carrying_on)
  }
}

test "once the latest survey is abandoned, that's the one before it, and then a random island" {
  set_time_limit(2m)
  for island in [4, 5, 3, 4] {
    tab = open_muted(island)
    if not is_walking(tab) { tab.click("Begin the survey") }
    step(tab, "long_way")
    tab.close()
  }

  for island in [4, 3, 5] {
    tab = open_tab("/")
    expect tab.address() == "/?island={island}"
    tab.click("New island")
    tab.click("Abandon it")
    tab.close()
  }

  expect shown(open_tab("/")) == opening_page
}

test "that address still finds a survey if the latest one, or their order, can't be read" {
  set_time_limit(2m)
  break_off_on_island_3()
  tab = set_out(4)
  step(tab, "long_way")
  tab.store(:local, kept_key(4), "[")
  expect_island_3_taken_up(open_tab("/"))
  tab.store(:local, last_played_key, "[")
  expect_island_3_taken_up(open_tab("/"))
}

test "New island discards the kept survey only if it asks, and is told to" {
  idle = open_saved(played(3, [:hasty]).journal)
  break_off_on_island_3()
  for label in ["Survey it again", "New island"] { idle.click(label) }
  tab = open_tab("/?island=3")
  expect_island_3_taken_up(tab)
  tab.click("New island")
  tab.click("Carry on")
  expect_island_3_taken_up(open_tab("/?island=3"))
  tab.click("New island")
  tab.click("Abandon it")
  expect shown(open_tab("/?island=3")) == opening_page
}

test "a survey is taken up in the evening, and is no longer kept once it's finished" {
  set_time_limit(5m)
  first = set_out(3)
  walk_lap_by_hand(first, "short_cut")
  first.close()
  tab = open_muted(3)
  expect tab.is_visible("Home before dark") and tab.is_visible(carrying_on)
  expect tab.texts(css(".sum strong")) == ["175.09 miles"]
  for _ in 0..3 {
    sleep_on_it(tab)
    walk_lap_by_hand(tab, "short_cut")
  }

  tab.reload()
  expect is_finished(tab) and tab.texts(css(".pay strong")) == ["£1,108.16"]
  next = open_tab("/?island=3")
  expect shown(next) == opening_page and next.is_visible("Your best on this island is £1,108.16.")
}

test "leaving a finished chart doesn't discard a survey that another tab has begun since" {
  button = each("Survey it again", "New island")
  finished = open_muted(3)
  restore(finished, played(3, [:hasty]).journal)
  break_off_on_island_3()
  finished.reload()
  finished.click(button)
  expect shown(finished) == opening_page and not finished.is_visible(carrying_on)
  expect_island_3_taken_up(open_tab("/?island=3"))
}

test "a kept survey that can't be read costs no best and no other island's survey" {
  set_time_limit(2m)
  damaged = each(
    "",
    `{"island":4,"moves":[{"pla`,
    `{"island":4,"moves":["swim"]}`,
    `{"island":4,"moves":[]}`,
    `{"island":5,"moves":["make_camp"]}`,
    json.encode(played(4, [:hasty]).journal),
  )
  break_off_on_island_3()
  tab = open_muted(4)
  tab.store(:local, bests_key, `{"pay":[[4,100]]}`)
  tab.store(:local, kept_key(4), damaged)
  tab.reload()
  expect shown(tab) == opening_page and not tab.is_visible(carrying_on)
  expect tab.is_visible("Your best on this island is £1.00.")
  tab.click("Begin the survey")
  step(tab, "long_way")
  expect progress(open_tab("/?island=4")) == on_day_one(32, 6)
  expect_island_3_taken_up(open_tab("/?island=3"))
}

test "the book says so if a move can't be kept, and the next one that can be brings it along" {
  warning = "Your last move won't be kept if this tab closes."
  tab = set_out(3)
  step(tab, "long_way")
  tab.set_storage_full(true)
  step(tab, "long_way")
  expect tab.is_visible(warning)
  tab.set_storage_full(false)
  slip(tab)
  expect not tab.is_visible(warning)
  expect_island_3_taken_up(open_tab("/?island=3"))
}
