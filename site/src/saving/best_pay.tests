// How a finished survey's pay becomes an island's best.
import test_tabs { BrowserTab, css, open_tab, wait }
import ../rules/journal { Journal, Move }
import ../testing/playing { open_saved, walk_lap_by_hand }
import ../testing/stored { bests_key }

with test_tabs

// Opens an island on the last morning of a survey in which nothing has been charted.
fn open_on_last_day(island: IslandNumber = 3, first_moves: List<Move> = []) -> BrowserTab {
  var journal = Journal { island, moves: first_moves }
  for _ in 0..4 { journal.moves.extend([:make_camp, :begin_next_day]) }
  open_saved(journal)
}

fn earn(kind: Str) -> (BrowserTab, Text) {
  tab = open_on_last_day()
  walk_lap_by_hand(tab, kind)
  (tab, tab.texts(css(".pay strong"))[0])
}

test "only a better survey replaces an island's best" {
  set_time_limit(2m)
  (first, less) = earn("short_cut")
  expect first.is_visible("Your best on this island is {less}.")
  (_, more) = earn("long_way")
  (third, _) = earn("short_cut")
  expect less != more and third.is_visible("Your best on this island is {more}.")

  wait(2s)
  third.click("Survey it again")
  expect third.is_visible("Begin the survey") and third.address() == "/?island=3"
  expect third.is_visible("Your best on this island is {more}.")
  third.reload()
  expect third.is_visible("Begin the survey")
  expect open_tab("/?island=4").count(css(".best")) == 0
}

test "tabs that are open together keep each other's bests, and those of an earlier release" {
  set_time_limit(2m)
  (greedy, elsewhere) = (open_on_last_day(), open_on_last_day(island: 4))

  // This one began with a slip, so it doesn't follow the greedy one.
  hasty = open_on_last_day(first_moves: [:plant(0)])
  greedy.store(:local, bests_key, `{"pay":[[3,100],[5,126225]]}`)
  walk_lap_by_hand(greedy, "long_way")
  walk_lap_by_hand(elsewhere, "short_cut")
  walk_lap_by_hand(hasty, "short_cut")
  pay = [hasty, greedy, elsewhere].map(tab => tab.texts(css(".pay strong"))[0])
  expect pay == ["£175.09", "£185.26", "£174.30"]
  for (island, best) in [(3, pay[1]), (4, pay[2]), (5, "£1,262.25")] {
    expect open_tab("/?island={island}").is_visible("Your best on this island is {best}.")
  }
}

test "a finished survey starts the bests afresh if they can't be read" {
  tab = open_on_last_day()
  tab.store(:local, bests_key, "[")
  walk_lap_by_hand(tab, "short_cut")
  expect open_tab("/?island=3").is_visible("Your best on this island is £175.09.")
}
