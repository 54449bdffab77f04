// A survey is saved as the moves that were made. It's restored by making them again, so whatever is
// found in storage has to get past the same rules as a player.
import json { Json }
import ../island/island { IslandNumber }
import ./lap { Lap, Judgment }
import ./survey { Survey }

pub type Move = plant(Int) | make_camp | begin_next_day
pub Move is Json

pub data Journal { island: IslandNumber, moves: List<Move> = [] }
pub Journal is Json

pub fn Journal.replay(self) -> Survey {
  claim identical(some(result), replayed(@island, @moves))

  var survey = Survey(island.coast_of(@island))
  for done, move in @moves {
    invariant identical(some(survey), replayed(@island, @moves[..done]))

    _ = apply(edit survey, move)
  }

  survey
}

// Whether the other has gone farther along the same way.
pub fn Journal.is_behind(self, other: Journal) -> Bool {
  claim result == goes_beyond(other, self)

  @island == other.island
    and @moves.size < other.moves.size
    and other.moves[..@moves.size] == @moves
}

spec fn goes_beyond(ahead: Journal, behind: Journal) -> Bool {
  ahead.island == behind.island
    and ahead.moves.size > behind.moves.size
    and every i, move in behind.moves { ahead.moves[i] == move }
}

// A survey and its journal. They can only change together, so neither is ever a move behind.
pub type Voyage { pub readonly journal: Journal, pub readonly survey: Survey }
  claim identical(some(@survey), replayed(@journal.island, @journal.moves))

pub fn Voyage.new(take journal: Journal) -> Voyage {
  claim result.journal == old journal

  survey = journal.replay()
  Voyage { journal, survey }
}

// Only a press has a judgment.
pub fn Voyage.make(edit self, move: Move) -> Judgment? {
  claim @journal == Journal { ..old @journal, moves: old @journal.moves + [move] }

  judgment = apply(edit @survey, move)
  @journal.moves.push(move)
  judgment
}

// Takes the only way on for as long as there is one, and returns how many steps that was.
pub fn Voyage.walk_on(edit self) -> Int {
  spec before = old @survey
  spec start = before.lap.stops.size

  // It never slips. Each press's worth of today's light has bought one more step of the same lap.
  claim result >= 0 and @survey.presses == before.presses + result
  claim @survey.day == before.day and @survey.daylight == before.daylight
  claim @survey.lap.stops.size == start + result and @survey.lap.stops[..start] == before.lap.stops

  // It never makes a choice. Each step is to the one crossing that was open at the stop before it.
  claim every i in start..@survey.lap.stops.size { is_forced(@survey.lap, i) }

  // It goes on until there's a choice or the day has ended, and does nothing if that's so already.
  claim @survey.stage() != :walking or @survey.lap.open_crossings().size != 1
  claim if before.only_way() is none { result == 0 and identical(self, old self) }

  // The journal has those steps just as if they'd been planted one by one, and nothing else.
  claim @journal.island == old @journal.island
  claim @journal.moves == old @journal.moves + plantings(@survey.lap.stops[start..])

  var steps = 0
  while @survey.only_way() is some(place) {
    _ = @make(:plant(place))
    steps += 1
  }

  steps
}

spec fn is_forced(lap: Lap, step: Int) -> Bool {
  0 < step < lap.stops.size
    and lap.reach.open_crossings(lap.coast.value, lap.stops[step - 1]) == [lap.stops[step]]
}

spec fn plantings(places: [Int]) -> [Move] { places.map(place => Move.plant(place)) }

pub fn Voyage.is_under_way(self) -> Bool { not @journal.moves.is_empty() and not @survey.is_over() }

// The unfinished survey whose journal was kept as `text`, if that's what it is, and if a tab that
// shows `shown` is behind it.
pub fn Voyage.from_kept(shown: Journal, text: Str) -> Voyage? {
  // It has just the moves that were kept, so it has no light or pay that they didn't earn. It loses
  // none of the moves that the tab showed.
  claim if result is some(found) {
    json.try_decode<Journal>(text) == found.journal and goes_beyond(found.journal, shown)
  }

  // Nobody is handed a finished survey, which has been paid for already.
  claim if result is some(found) { not found.survey.is_over() }

  journal = try json.try_decode<Journal>(text)
  if not shown.is_behind(journal) { return none }
  voyage = Voyage(journal)
  if voyage.survey.is_over() { none } else { voyage }
}

// A tab that's behind an unfinished survey takes it up with the very laps, day, place, light and
// pay that it had.
pub proof fn taking_up_changes_nothing(shown: Journal, voyage: Voyage) {
  require goes_beyond(voyage.journal, shown) and not voyage.survey.is_over()
  claim if Voyage.from_kept(shown, json.encode(voyage.journal)) returns taken {
    taken is some(found)
      and found.journal == voyage.journal
      and identical(found.survey, voyage.survey)
  }
}

// Whatever moves have been made, the journal's text brings back the very same survey.
pub proof fn a_reload_changes_nothing(voyage: Voyage) {
  claim json.try_decode<Journal>(json.encode(voyage.journal)) == voyage.journal
  claim if voyage.journal.replay() returns survey { identical(survey, voyage.survey) }
}

// Planting a run's steps one by one gives the very same survey, with its outlines, its pay and all
// that the auditors are given.
pub proof fn walking_on_is_planting(start: Voyage, planted: Voyage) {
  require planted.journal.island == start.journal.island
  claim if after_walking_on(start) returns walked {
    run = walked.survey.lap.stops[start.survey.lap.stops.size..]
    if planted.journal.moves == start.journal.moves + plantings(run) {
      identical(walked.survey, planted.survey)
    }
  }
}

fn after_walking_on(take voyage: Voyage) -> Voyage {
  _ = voyage.walk_on()
  voyage
}

fn apply(edit survey: Survey, move: Move) -> Judgment? {
  match move {
    :plant(place) => return survey.plant(place)
    :make_camp => survey.make_camp()
    :begin_next_day => survey.begin_next_day()
  }

  none
}

// The survey that some moves lead to. To a proof, it's none if one of them panics.
spec fn replayed(number: IslandNumber, moves: [Move]) -> Survey? {
  move = moves.last() else return first_morning(number)
  earlier = replayed(number, moves[..moves.size - 1]) else return none
  after_move(earlier, move)
}

fn first_morning(number: IslandNumber) -> Survey? { Survey(island.coast_of(number)) }

fn after_move(take survey: Survey, move: Move) -> Survey? {
  _ = apply(edit survey, move)
  survey
}

test "made-up moves earn nothing" {
  moves: List<Move> = [
    :begin_next_day, :plant(-1), :plant(Int.max_value()), :plant(1), :plant(80000),
  ]
  survey = Journal { island: 3, moves }.replay()
  expect (survey.day, survey.presses, survey.lap.steps(), survey.pay()) == (1, 4, 0, 0)
}
