import random
import ../testing/voyages { pressed }
import ./audit { Audit, Miss }
import ./survey { Stage }
import ./swing { Swing }

test "walking on stops at a choice, and does nothing there" {
  var voyage = pressed(3, "")
  expect voyage.walk_on() == 2 and voyage.journal == pressed(3, "SS").journal
  expect voyage.survey.lap.open_crossings().size == 2
  expect voyage.walk_on() == 0 and voyage.journal == pressed(3, "SS").journal
}

test "walking on stops when the lap closes, and doesn't set out on the next" {
  var voyage = pressed(10, "")
  expect voyage.walk_on() == 6 and voyage.survey.stage() == :home and voyage.survey.pay() == 20607
  expect voyage.walk_on() == 0 and voyage.journal.moves.size == 6
}

test "walking on stops at sunset, and may close the lap on the last of the light" {
  // The lap takes 6 steps, and there's light for 8.
  (slips, steps, stage) = each((2, 6, Stage.home), (3, 5, :benighted), (8, 0, :benighted))
  var voyage = pressed(10, "x".repeat(slips))
  expect voyage.walk_on() == steps and voyage.survey.stage() == stage
  expect voyage.journal.moves.size == 8
}

// A plain model, which plants the point for as long as the chart marks a crossing as the only way.
fn plant_one_by_one(edit voyage: Voyage) -> Int {
  var steps = 0
  while voyage.survey.stage() == :walking {
    swing = Swing.of(voyage.survey.lap, :steady) else panic("the dividers are stranded")
    mark = swing.crossings.first_where(it => it.kind == :only_way) else break
    expect voyage.make(:plant(mark.place)) == :accepted
    steps += 1
  }

  steps
}

// The other moves are drawn, and include enough slips and long ways to lose some days.
test "a survey comes out the same, whether its steps are walked on or planted one by one" {
  set_time_limit(2m)
  island: IslandNumber = each(1, 3, 10, 122, 738, 998)
  var walked = pressed(island, ""), planted = pressed(island, ""), rng = random.new(island)
  while not walked.survey.is_over() {
    expect walked.walk_on() == plant_one_by_one(edit planted)
    open = walked.survey.lap.open_crossings()
    move: Move = match walked.survey.stage() {
      :walking if rng.below(12) == 0 => :plant(0)
      :walking => :plant(open[rng.below(open.size)])
      else => :begin_next_day
    }

    expect walked.make(move) == planted.make(move) and walked.journal == planted.journal
  }

  expect not walked.survey.charted.is_empty() and results(walked.survey) == results(planted.survey)
}

// Each closed lap's outline, pay and audit.
fn results(survey: Survey) -> List<(List<Int>, Int, Int, List<Miss>?)> {
  survey.workdays.map(workday => {
    audit = Audit.of(workday)
    (workday.lap.stops, workday.lap.length(), audit.most(), audit.misses)
  })
}
