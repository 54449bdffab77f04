// All the rules of saving at once. Three tabs play, leave and close at random, beside a plain
// model.
import random
import test_tabs { BrowserTab, wait }
import ../island/island { IslandNumber }
import ../rules/journal { Move }
import ../testing/playing { open_muted, restore, sleep_on_it, step_by_hand }
import ../testing/reading { Shown, carrying_on, is_finished, is_walking, opening_page, shown }
import ../testing/stored { kept_journal, saved_journal }
import ../testing/voyages { before_last_move, played }

with test_tabs

// A plain model of a survey is its moves, with what the book showed after the last of them.
data Seen { moves: List<Move> = [], book: Shown = opening_page }

fn goes_beyond(ahead: Seen, behind: Seen) -> Bool {
  var moves = copy ahead.moves
  while moves.pop() is not none {
    if moves == behind.moves { return true }
  }

  false
}

// These go by address, and the kept ones are in the order of their last moves.
type Surveys = Map<Text, Seen>

data Player {
  tab: BrowserTab,
  own: Surveys = Map(),
  showing: Seen = Seen {},
  is_carrying_on: Bool = false,
  is_starting_over: Bool = false,
}

fn Player.arrive(edit self) {
  @showing = @own.get(@tab.address()) else Seen {}
  @is_carrying_on = false
  @is_starting_over = false
}

fn Player.catch_up(edit self, kept: Surveys) {
  here = @tab.address()
  ahead = kept.get(here) else return
  if @is_starting_over or not goes_beyond(ahead, @showing) { return }
  @showing = ahead
  @is_carrying_on = true
  if @own.has(here) { @own[here] = ahead }
}

fn Player.kept_moves(self) -> List<Move> {
  (_, some(island)) = @tab.address().cut('=') else panic("the address has no island")
  kept_journal(@tab, island.to_int() else panic("{island} isn't a number"))?.moves else []
}

// Returns whether it made a move.
fn Player.play_on(edit self, edit kept: Surveys, kind: Str) -> Bool {
  here = @tab.address()
  if is_finished(@tab) {
    wait(2s)
    @tab.click("Survey it again")
    _ = @own.swap_remove(here)
    @arrive()
    @is_starting_over = true
    return false
  }

  // A move never erases a survey that had only gone farther along the same way.
  expect @is_starting_over or not goes_beyond(Seen { moves: @kept_moves() }, @showing)

  if shown(@tab) == opening_page { @tab.click("Begin the survey") }
  if is_walking(@tab) { step_by_hand(@tab, kind) } else { sleep_on_it(@tab) }

  // It adds one move to those that the tab showed, and none of another tab's.
  moves = saved_journal(@tab)?.moves else panic("the move wasn't saved")
  expect moves[..moves.size - 1] == @showing.moves

  @own[here] = Seen { moves, book: shown(@tab) }
  @arrive()
  kept.retain((address, _) => address != here)
  if not is_finished(@tab) { kept[here] = @showing }
  true
}

fn Player.sail_elsewhere(edit self, edit kept: Surveys) {
  here = @tab.address()
  is_asked = shown(@tab) != opening_page and not is_finished(@tab)
  wait(2s)
  @tab.click("New island")
  if is_asked {
    @tab.click("Abandon it")
    kept.retain((address, _) => address != here)
  }

  _ = @own.swap_remove(here)
}

// Few random surveys would ever finish, so this gives the tab one that's a step from its end.
fn Player.skip_ahead(edit self, island: IslandNumber) {
  journal = before_last_move(played(island, [:hasty]))
  restore(@tab, journal)
  @own[@tab.address()] = Seen { moves: journal.moves, book: shown(@tab) }
  @arrive()
}

// One player goes somewhere, by a way that's drawn.
fn Player.wander(edit self, edit kept: Surveys, edit rng: random.Rng) {
  island = 3 + rng.below(2)
  match rng.below(6) {
    0 => @tab.reload()
    1 => @tab.visit("/?island={island}")
    2 => {
      @tab.visit("/")
      if kept.keys().last() is some(latest) { expect @tab.address() == latest }
    }
    3 | 4 => {
      @tab.close()
      self = Player { tab: open_muted(island) }
    }
    else => @sail_elsewhere(edit kept)
  }

  @arrive()
}

fn take_turn(edit players: List<Player>, turn: Int, edit kept: Surveys, kind: Str) {
  if players[turn].play_on(edit kept, kind) {
    here = players[turn].tab.address()
    for edit player in players {
      if player.tab.address() == here { player.is_starting_over = false }
    }
  }

  expect_all_caught_up(edit players, kept)
}

fn expect_all_caught_up(edit players: List<Player>, kept: Surveys) {
  for edit player in players {
    player.catch_up(kept)
    here = player.tab.address()
    expect (here, shown(player.tab)) == (here, player.showing.book)
    expect player.tab.is_visible(carrying_on) == player.is_carrying_on
    expect player.kept_moves() == (kept.get(here)?.moves else [])
  }
}

test "whatever three tabs do, each shows its survey as far as it's been kept, and loses no move" {
  set_time_limit(5m)
  var rng = random.new(each(1, 2, 3)), kept = Surveys()
  var players = List.filled_by(3, _ => Player { tab: open_muted(3) })
  players[0].tab.click("By hand")
  for _ in 0..60 {
    turn = rng.below(3)
    match rng.below(12) {
      0..=4 => take_turn(edit players, turn, edit kept, ["long_way", "short_cut"][rng.below(2)])
      5..=10 => {
        players[turn].wander(edit kept, edit rng)
        expect_all_caught_up(edit players, kept)
      }
      else => {
        // `restore` overwrites the tab's latest journal, so that has to be this island's.
        island: IslandNumber = 3 + rng.below(2)
        players[turn].tab.visit("/?island={island}")
        players[turn].arrive()
        expect_all_caught_up(edit players, kept)
        take_turn(edit players, turn, edit kept, "short_cut")
        players[turn].skip_ahead(island)
        take_turn(edit players, turn, edit kept, "short_cut")
      }
    }
  }
}
