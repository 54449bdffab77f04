import random
import ../island/island { IslandNumber, island_count }
import ./lap { Lap, Judgment }
import ./survey { Survey }
import ./swing { Swing }

// The open crossings that the page offers, from the long way to the short cut.
fn offered(lap: Lap) -> List<Int> {
  swing = Swing.of(lap, :by_hand) else panic("the dividers are stranded")
  expect swing.crossings.all(it => (it.kind != :refused) == (lap.judge(it.place) == :accepted))
  swing.crossings.filter(it => it.kind != :refused).map(it => it.place).sorted()
}

// Plays by the book. While there's light to spare, `pick` chooses one of so many open crossings.
fn heed_the_book(number: IslandNumber, pick: fn(Int) -> Int) -> Survey {
  var survey = Survey(island.coast_of(number))
  while not survey.is_over() {
    survey.begin_next_day()
    open = offered(survey.lap)
    _ = survey.plant(open[if survey.outlook() == :ample { pick(open.size) } else { open.size - 1 }])
  }

  survey
}

test "on every island, taking each long way that the book allows closes four laps in four days" {
  set_time_limit(10m)
  var lost = List<Int>()
  for count in 1..=island_count {
    survey = heed_the_book(IslandNumber.of(count) else panic("no such island"), _ => 0)
    if (survey.day, survey.charted.size) != (4, 4) { lost.push(count) }
  }

  expect lost.size == 0
}

test "any open crossing is safe while there's light to spare" (number: IslandNumber, seed: u32) {
  var rng = random.new(seed)
  survey = heed_the_book(number, count => rng.below(count))
  expect (survey.day, survey.charted.size) == (4, 4)
}

fn after_step(take lap: Lap, place: Int) -> Lap {
  if lap.is_closed() { panic("the lap has closed") }
  expect lap.step_to(place) == :accepted
  lap
}

// Walks the lap home by every way that's offered. `known` has the answer for each stop so far.
fn fewest_steps(lap: Lap, edit known: Map<Int, Int>) -> Int {
  if lap.is_closed() { return 0 }
  if known.get(lap.pivot()) is some(steps) { return steps }
  var fewest = Int.max_value()
  for place in offered(lap) {
    fewest = min(fewest, 1 + fewest_steps(after_step(lap, place), edit known))
  }

  known[lap.pivot()] = fewest
  fewest
}

fn steps_by_short_cuts(lap: Lap) -> Int {
  if lap.is_closed() { return 0 }
  open = offered(lap)
  1 + steps_by_short_cuts(after_step(lap, open[open.size - 1]))
}

// The advice is the first of these that's true.
fn modeled_outlook(lap: Lap, light: Int, edit known: Map<Int, Int>) -> Outlook {
  if fewest_steps(lap, edit known) > light { return :too_late }
  if steps_by_short_cuts(lap) > light { return :another_way }
  if light - steps_by_short_cuts(lap) >= 2
      and offered(lap).all(place => 1 + steps_by_short_cuts(after_step(lap, place)) <= light) {
    return :ample
  }

  :tight
}

// Closes up to three laps by the short cuts, and then wanders part of the way round the next.
fn somewhere_on(number: IslandNumber, seed: u32) -> Survey {
  var rng = random.stream(seed, number), survey = Survey(island.coast_of(number))
  (laps, goal) = (rng.below(4), rng.below(survey.coast.length))
  loop {
    open = offered(survey.lap)
    is_wandering = survey.charted.size == laps
    var next = survey
    _ = next.plant(open[if is_wandering { rng.below(open.size) } else { open.size - 1 }])
    if is_wandering and (next.stage() != :walking or next.lap.pivot() > goal) { return survey }
    next.begin_next_day()
    survey = next
  }
}

fn compare_after_each_slip(take survey: Survey) {
  var known = Map<Int, Int>()
  while survey.stage() == :walking {
    outlook = survey.outlook()
    expect outlook == modeled_outlook(survey.lap, survey.light_left(), edit known)
    if outlook == :too_late { break }
    is_halfway = 2 * survey.lap.pivot() >= survey.coast.length
    expect survey.plant(0) == if is_halfway { Judgment.past_flag } else { :behind }
  }
}

test "the outlook agrees with walking every way home, after any number of slips" (
  number: IslandNumber,
  seed: u32,
) {
  set_time_limit(2m)
  compare_after_each_slip(somewhere_on(number, seed))
}

// Over 35,000 places can be reached on this lap, which is more than on any other.
test "it agrees at the start of lap 4 on island 952 too" {
  set_time_limit(2m)
  var survey = Survey(island.coast_of(952))
  while survey.charted.size < 3 {
    open = offered(survey.lap)
    _ = survey.plant(open[open.size - 1])
    survey.begin_next_day()
  }

  compare_after_each_slip(survey)
}
