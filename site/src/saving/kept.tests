import json
import random
import test_tabs { BrowserTab, css, open_tab, wait }
import ../island/island { IslandNumber }
import ../rules/journal { Journal, Move }
import ../testing/playing {
  open_muted, open_saved, restore, set_out, sleep_on_it, slip, step, step_by_hand, walk_lap_by_hand,
}
import ../testing/reading {
  Shown, carrying_on, is_finished, is_walking, on_day_one, opening_page, progress, shown,
}
import ../testing/stored {
  bests_key, keep_elsewhere, kept_journal, kept_key, last_played_key, saved_journal,
}
import ../testing/voyages { before_last_move, played }

with test_tabs

fn break_off_on_island_3() {
  tab = set_out(3)
  for _ in 0..2 { step(tab, "long_way") }
  slip(tab)
  tab.close()
}

fn expect_island_3_taken_up(tab: BrowserTab) {
  expect tab.address() == "/?island=3" and progress(tab) == on_day_one(64, 4)
  expect tab.is_visible("28% round") and tab.is_visible(carrying_on)
}

test "a survey is there in a new tab after its own has closed" {
  break_off_on_island_3()
  expect_island_3_taken_up(open_tab("/?island=3"))
}

test "an address that names no island opens the kept survey that was last moved in" {
  set_time_limit(2m)
  break_off_on_island_3()
  other = set_out(4)
  step(other, "long_way")
  other.close()
  expect_island_3_taken_up(open_tab("/?island=3"))
  for address in ["/", "/?island=skye"] {
    tab = open_tab(address)
    expect tab.address() == "/?island=4" and progress(tab) == on_day_one(32, 6)
    expect tab.is_visible(carrying_on)
  }
}

test "once the latest survey is abandoned, that's the one before it, and then a random island" {
  set_time_limit(2m)
  for island in [4, 5, 3, 4] {
    tab = open_muted(island)
    if not is_walking(tab) { tab.click("Begin the survey") }
    step(tab, "long_way")
    tab.close()
  }

  for island in [4, 3, 5] {
    tab = open_tab("/")
    expect tab.address() == "/?island={island}"
    tab.click("New island")
    tab.click("Abandon it")
    tab.close()
  }

  expect shown(open_tab("/")) == opening_page
}

test "that address still finds a survey if the latest one, or their order, can't be read" {
  set_time_limit(2m)
  break_off_on_island_3()
  tab = set_out(4)
  step(tab, "long_way")
  tab.store(:local, kept_key(4), "[")
  expect_island_3_taken_up(open_tab("/"))
  tab.store(:local, last_played_key, "[")
  expect_island_3_taken_up(open_tab("/"))
}

test "the note is in sight and clear of the chart, and the button doesn't move when it goes" {
  set_time_limit(2m)
  (width, height) = each((1280, 800), (360, 640))
  break_off_on_island_3()
  tab = open_muted(3)
  tab.resize(width, height)
  (note, button) = (tab.bounding_box(css(".note")), tab.bounding_box("Plant the point"))
  expect note.y + note.height < F64(height) and not note.overlaps(tab.bounding_box(css(".frame")))
  step(tab, "short_cut")
  expect not tab.is_visible(carrying_on) and tab.bounding_box("Plant the point") == button
}

test "a tab that has only looked at a survey follows it, and has none of its own afterward" {
  player = set_out(3)
  step(player, "long_way")
  onlooker = open_muted(3)
  step(player, "long_way")
  expect progress(onlooker) == on_day_one(64, 5)
  onlooker.reload()
  expect progress(onlooker) == on_day_one(64, 5) and onlooker.is_visible(carrying_on)
  for label in ["New island", "Abandon it"] { player.click(label) }
  onlooker.reload()
  expect shown(onlooker) == opening_page
}

test "New island discards the kept survey only if it asks, and is told to" {
  idle = open_saved(played(3, [:hasty]).journal)
  break_off_on_island_3()
  for label in ["Survey it again", "New island"] { idle.click(label) }
  tab = open_tab("/?island=3")
  expect_island_3_taken_up(tab)
  tab.click("New island")
  tab.click("Carry on")
  expect_island_3_taken_up(open_tab("/?island=3"))
  tab.click("New island")
  tab.click("Abandon it")
  expect shown(open_tab("/?island=3")) == opening_page
}

test "a survey is taken up in the evening, and is no longer kept once it's finished" {
  set_time_limit(5m)
  first = set_out(3)
  walk_lap_by_hand(first, "short_cut")
  first.close()
  tab = open_muted(3)
  expect tab.is_visible("Home before dark") and tab.is_visible(carrying_on)
  expect tab.texts(css(".sum strong")) == ["175.09 miles"]
  for _ in 0..3 {
    sleep_on_it(tab)
    walk_lap_by_hand(tab, "short_cut")
  }

  tab.reload()
  expect is_finished(tab) and tab.texts(css(".pay strong")) == ["£1,108.16"]
  next = open_tab("/?island=3")
  expect shown(next) == opening_page and next.is_visible("Your best on this island is £1,108.16.")
}

test "leaving a finished chart doesn't discard a survey that another tab has begun since" {
  button = each("Survey it again", "New island")
  finished = open_muted(3)
  restore(finished, played(3, [:hasty]).journal)
  break_off_on_island_3()
  finished.reload()
  finished.click(button)
  expect shown(finished) == opening_page and not finished.is_visible(carrying_on)
  expect_island_3_taken_up(open_tab("/?island=3"))
}

test "New island takes up the kept survey of the island that it picks" {
  set_time_limit(2m)
  tab = open_muted(3)
  keep_elsewhere(tab, [:make_camp])
  tab.click("New island")
  expect tab.is_visible("Caught by the dark") and tab.is_visible(carrying_on)
}

test "a kept survey that can't be read costs no best and no other island's survey" {
  set_time_limit(2m)
  damaged = each(
    "",
    `{"island":4,"moves":[{"pla`,
    `{"island":4,"moves":["swim"]}`,
    `{"island":4,"moves":[]}`,
    `{"island":5,"moves":["make_camp"]}`,
    json.encode(played(4, [:hasty]).journal),
  )
  break_off_on_island_3()
  tab = open_muted(4)
  tab.store(:local, bests_key, `{"pay":[[4,100]]}`)
  tab.store(:local, kept_key(4), damaged)
  tab.reload()
  expect shown(tab) == opening_page and not tab.is_visible(carrying_on)
  expect tab.is_visible("Your best on this island is £1.00.")
  tab.click("Begin the survey")
  step(tab, "long_way")
  expect progress(open_tab("/?island=4")) == on_day_one(32, 6)
  expect_island_3_taken_up(open_tab("/?island=3"))
}

test "the book says so if a move can't be kept, and the next one that can be brings it along" {
  warning = "Your last move won't be kept if this tab closes."
  tab = set_out(3)
  step(tab, "long_way")
  tab.set_storage_full(true)
  step(tab, "long_way")
  expect tab.is_visible(warning)
  tab.set_storage_full(false)
  slip(tab)
  expect not tab.is_visible(warning)
  expect_island_3_taken_up(open_tab("/?island=3"))
}

// A plain model of a survey is its moves, with what the book showed after the last of them.
data Seen { moves: List<Move> = [], book: Shown = opening_page }

fn goes_beyond(ahead: Seen, behind: Seen) -> Bool {
  var moves = copy ahead.moves
  while moves.pop() is not none {
    if moves == behind.moves { return true }
  }

  false
}

// These go by address, and the kept ones are in the order of their last moves.
type Surveys = Map<Text, Seen>

data Player {
  tab: BrowserTab,
  own: Surveys = Map(),
  showing: Seen = Seen {},
  is_carrying_on: Bool = false,
  is_starting_over: Bool = false,
}

fn Player.arrive(edit self) {
  @showing = @own.get(@tab.address()) else Seen {}
  @is_carrying_on = false
  @is_starting_over = false
}

fn Player.catch_up(edit self, kept: Surveys) {
  here = @tab.address()
  ahead = kept.get(here) else return
  if @is_starting_over or not goes_beyond(ahead, @showing) { return }
  @showing = ahead
  @is_carrying_on = true
  if @own.has(here) { @own[here] = ahead }
}

fn Player.kept_moves(self) -> List<Move> {
  (_, some(island)) = @tab.address().cut('=') else panic("the address has no island")
  kept_journal(@tab, island.to_int() else panic("{island} isn't a number"))?.moves else []
}

// Returns whether it made a move.
fn Player.play_on(edit self, edit kept: Surveys, kind: Str) -> Bool {
  here = @tab.address()
  if is_finished(@tab) {
    wait(2s)
    @tab.click("Survey it again")
    _ = @own.swap_remove(here)
    @arrive()
    @is_starting_over = true
    return false
  }

  // A move never erases a survey that had only gone farther along the same way.
  expect @is_starting_over or not goes_beyond(Seen { moves: @kept_moves() }, @showing)

  if shown(@tab) == opening_page { @tab.click("Begin the survey") }
  if is_walking(@tab) { step_by_hand(@tab, kind) } else { sleep_on_it(@tab) }

  // It adds one move to those that the tab showed, and none of another tab's.
  moves = saved_journal(@tab)?.moves else panic("the move wasn't saved")
  expect moves[..moves.size - 1] == @showing.moves

  @own[here] = Seen { moves, book: shown(@tab) }
  @arrive()
  kept.retain((address, _) => address != here)
  if not is_finished(@tab) { kept[here] = @showing }
  true
}

fn Player.sail_elsewhere(edit self, edit kept: Surveys) {
  here = @tab.address()
  is_asked = shown(@tab) != opening_page and not is_finished(@tab)
  wait(2s)
  @tab.click("New island")
  if is_asked {
    @tab.click("Abandon it")
    kept.retain((address, _) => address != here)
  }

  _ = @own.swap_remove(here)
}

// Few random surveys would ever finish, so this gives the tab one that's a step from its end.
fn Player.skip_ahead(edit self, island: IslandNumber) {
  journal = before_last_move(played(island, [:hasty]))
  restore(@tab, journal)
  @own[@tab.address()] = Seen { moves: journal.moves, book: shown(@tab) }
  @arrive()
}

// One player goes somewhere, by a way that's drawn.
fn Player.wander(edit self, edit kept: Surveys, edit rng: random.Rng) {
  island = 3 + rng.below(2)
  match rng.below(6) {
    0 => @tab.reload()
    1 => @tab.visit("/?island={island}")
    2 => {
      @tab.visit("/")
      if kept.keys().last() is some(latest) { expect @tab.address() == latest }
    }
    3 | 4 => {
      @tab.close()
      self = Player { tab: open_muted(island) }
    }
    else => @sail_elsewhere(edit kept)
  }

  @arrive()
}

fn take_turn(edit players: List<Player>, turn: Int, edit kept: Surveys, kind: Str) {
  if players[turn].play_on(edit kept, kind) {
    here = players[turn].tab.address()
    for edit player in players {
      if player.tab.address() == here { player.is_starting_over = false }
    }
  }

  expect_all_caught_up(edit players, kept)
}

fn expect_all_caught_up(edit players: List<Player>, kept: Surveys) {
  for edit player in players {
    player.catch_up(kept)
    here = player.tab.address()
    expect (here, shown(player.tab)) == (here, player.showing.book)
    expect player.tab.is_visible(carrying_on) == player.is_carrying_on
    expect player.kept_moves() == (kept.get(here)?.moves else [])
  }
}

test "whatever three tabs do, each shows its survey as far as it's been kept, and loses no move" {
  set_time_limit(5m)
  var rng = random.new(each(1, 2, 3)), kept = Surveys()
  var players = List.filled_by(3, _ => Player { tab: open_muted(3) })
  players[0].tab.click("By hand")
  for _ in 0..60 {
    turn = rng.below(3)
    match rng.below(12) {
      0..=4 => take_turn(edit players, turn, edit kept, ["long_way", "short_cut"][rng.below(2)])
      5..=10 => {
        players[turn].wander(edit kept, edit rng)
        expect_all_caught_up(edit players, kept)
      }
      else => {
        // `restore` overwrites the tab's latest journal, so that has to be this island's.
        island: IslandNumber = 3 + rng.below(2)
        players[turn].tab.visit("/?island={island}")
        players[turn].arrive()
        expect_all_caught_up(edit players, kept)
        take_turn(edit players, turn, edit kept, "short_cut")
        players[turn].skip_ahead(island)
        take_turn(edit players, turn, edit kept, "short_cut")
      }
    }
  }
}
