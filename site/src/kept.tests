import random { Rng }
import test_tabs { BrowserTab, css, open_tab, wait }
import ./island/island { IslandNumber }
import ./playing { is_walking, open_muted, restore, set_out, sleep_on_it, slip, step, step_by_hand }
import ./voyages { before_last_move, played }

with test_tabs

const carrying_on = "Carrying on where you left off."

// The day and lap, the miles measured, and the light that's left.
fn progress(tab: BrowserTab) -> List<Text> {
  tab.texts(css(".today h2"))
    + tab.texts(css("dl div:last-child dd"))
    + tab.texts(css(".today figcaption span:first-child"))
}

fn on_day_one(miles: Int, light: Int) -> List<Text> {
  ["Day 1 of 5 Lap 1 of 4", "{miles} miles", "Light for {light} more steps"]
}

fn break_off_on_island_3() {
  tab = set_out(3)
  for _ in 0..2 { step(tab, "long_way") }
  slip(tab)
  tab.close()
}

fn expect_island_3_taken_up(tab: BrowserTab) {
  expect tab.address() == "/?island=3" and progress(tab) == on_day_one(64, 4)
  expect tab.is_visible("28% round") and tab.is_visible(carrying_on)
}

test "a survey is there in a new tab after its own has closed" {
  break_off_on_island_3()
  expect_island_3_taken_up(open_tab("/?island=3"))
}

// All that the book says of a survey: its laps, day, place, light and pay.
type Shown = List<Text>

fn shown(tab: BrowserTab) -> Shown {
  tab.texts(css(".field-book :is(h2, figcaption, dd, .sum, .ledger td, .pay)"))
}

const opening_page: Shown = ["How long is this coast?"]

fn is_finished(tab: BrowserTab) -> Bool { tab.is_visible("Survey it again") }

// A plain model of what's saved. It holds what was shown after the last move at each address.
type Surveys = Map<Text, Shown>
data Player { tab: BrowserTab, own: Surveys = Map() }

fn Player.expect_on_arrival(self, kept: Surveys) {
  here = @tab.address()
  expect (here, shown(@tab)) == (here, @own.get(here) else kept.get(here) else opening_page)
  expect @tab.is_visible(carrying_on) == (kept.has(here) and not @own.has(here))
}

fn Player.play_on(edit self, edit kept: Surveys, kind: Str) {
  here = @tab.address()
  if is_finished(@tab) {
    wait(2s)
    @tab.click("Survey it again")
    _ = @own.swap_remove(here)
    expect shown(@tab) == opening_page
  } else {
    if shown(@tab) == opening_page { @tab.click("Begin the survey") }
    if is_walking(@tab) { step_by_hand(@tab, kind) } else { sleep_on_it(@tab) }
    @own[here] = shown(@tab)
    kept.retain((address, _) => address != here)
    if not is_finished(@tab) { kept[here] = shown(@tab) }
  }

  expect not @tab.is_visible(carrying_on)
}

fn Player.sail_elsewhere(edit self, edit kept: Surveys) {
  here = @tab.address()
  is_asked = shown(@tab) != opening_page and not is_finished(@tab)
  wait(2s)
  @tab.click("New island")
  if is_asked {
    @tab.click("Abandon it")
    kept.retain((address, _) => address != here)
  }

  _ = @own.swap_remove(here)
}

// Few random surveys would ever finish, so this gives the tab one that's a step from its end.
fn Player.skip_ahead(edit self, island: IslandNumber) {
  @tab.visit("/?island={island}")
  restore(@tab, before_last_move(played(island, [:hasty])))
  @own[@tab.address()] = shown(@tab)
}

test "whatever three tabs do, each comes to its own survey, or else to the last one played" {
  set_time_limit(5m)
  var rng = random.new(each(1, 2, 3)), kept = Surveys()
  var players = List.filled_by(3, _ => Player { tab: open_muted(3) })
  players[0].tab.click("By hand")
  for _ in 0..60 {
    edit player = players[rng.below(3)]
    island: IslandNumber = 3 + rng.below(2)
    match rng.below(12) {
      0..=4 => {
        player.play_on(edit kept, if rng.below(2) == 0 { "long_way" } else { "short_cut" })
        continue
      }
      5 => player.tab.reload()
      6 | 7 => player.tab.visit("/?island={island}")
      8 | 9 => {
        player.tab.close()
        player = Player { tab: open_muted(island) }
      }
      10 => player.sail_elsewhere(edit kept)
      else => {
        player.skip_ahead(island)
        player.play_on(edit kept, "short_cut")
        continue
      }
    }

    player.expect_on_arrival(kept)
  }
}
