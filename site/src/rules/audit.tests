import random
import ../island/island { IslandNumber }
import ../testing/voyages { edited, faultless, played, pressed }
import ./journal { Voyage }
import ./survey { Survey }
import ./swing { Swing }

fn audit_of(voyage: Voyage, lap: Int) -> Audit { Audit.of(voyage.survey.workdays[lap - 1]) }

// The step, the cost and the better crossing of each. A slip has none.
fn in_brief(misses: [Miss]) -> List<(Int, Int, Kind?)> {
  misses.map(miss => (miss.step, miss.cost, miss.better?.kind))
}

test "five short cuts on island 3 miss at the fifth, and five long ways at the third" {
  voyage = pressed(3, "SSSSS")
  (audit, stops) = (audit_of(voyage, 1), voyage.survey.lap.stops)
  expect audit.most() == 18581 and in_brief(audit.listed()) == [(5, 1072, :long_way)]
  expect audit.listed()[0].stop == stops[4]
  expect audit.route.stops[..5] == stops[..5] and audit.route.stops[5] != stops[5]
  expect in_brief(audit_of(pressed(3, "LLLLL"), 1).listed()) == [(3, 55, :short_cut)]
}

test "slips that leave light for the best way cost nothing" {
  expect audit_of(pressed(3, "xxSSSSL"), 1).misses?.size == 0
}

test "a slip is a miss of its own, and isn't counted as a step" {
  audit = audit_of(pressed(1, "xSSSSS"), 1)
  expect audit.most() == 24237 and audit.others().is_empty()
  expect in_brief(audit.listed()) == [(1, 3176, :long_way), (1, 2402, none), (2, 43, :middle_way)]
}

test "a day that was lost isn't held against the lap" {
  audit = audit_of(pressed(1, "xLLLLLL/LLLLLLL"), 1)
  expect audit.most() == 24237 and audit.misses?.size == 0
}

test "of misses that cost the same, the earlier is listed first" {
  audit = audit_of(played(1, [:hasty, :hasty, :hasty, :hasty]), 4)
  expect in_brief(audit.listed())
    == [(41, 1600, :long_way), (46, 1600, :long_way), (86, 1600, :long_way)]
  expect (audit.most(), audit.others().size, audit.others().sum(it => it.cost)) == (48000, 12, 7207)
}

test "the auditors' route misses nothing" {
  workdays = faultless(3).survey.workdays
  expect workdays.map(workday => Audit.of(workday).misses?.size) == [0, 0, 0, 0]
}

test "a lap that left the open crossings has its most, but no costs" {
  audit = audit_of(edited(3), 1)
  expect audit.most() == 18581 and audit.misses is none
}

// The rest is a plain model, which makes each press on a real survey, at the marks that the page
// offers. `known` has the answer for each place, count of steps and light so far.
type Known = Map<(Int, Int, Int), Int?>

fn offered(survey: Survey) -> List<Better> {
  swing = Swing.of(survey.lap, :by_hand) else panic("the dividers are stranded")
  open = swing.crossings.filter(it => it.kind != :refused).sorted_by(it => it.place)
  open.map(it => Better { place: it.place, kind: it.kind })
}

fn after_press(take survey: Survey, place: Int) -> Survey {
  _ = survey.plant(place)
  survey
}

fn modeled_most(survey: Survey, edit known: Known) -> Int? {
  if survey.stage() == :home { return survey.lap.length() }
  if survey.stage() == :benighted { return none }
  stand = (survey.lap.pivot(), survey.lap.steps(), survey.light_left())
  if known.get(stand) is some(most) { return most }
  most =
    offered(survey).filter_map(it => modeled_most(after_press(survey, it.place), edit known)).max()
  known[stand] = most
  most
}

// Presses at random until the lap closes, but never so as to lose it, and notes each miss.
fn wander(edit survey: Survey, edit rng: random.Rng, edit known: Known) -> List<Miss> {
  var misses = List<Miss>()
  while survey.stage() == :walking {
    open = offered(survey)
    place = if rng.below(8) == 0 { 0 } else { open[rng.below(open.size)].place }
    after = modeled_most(after_press(survey, place), edit known) else continue
    before = modeled_most(survey, edit known) else panic("a lost lap can't be saved")
    if before > after {
      best =
        open.first_where(it => modeled_most(after_press(survey, it.place), edit known) == before)
      misses.push(Miss {
        press: survey.presses,
        step: survey.lap.steps() + 1,
        stop: survey.lap.pivot(),
        cost: before - after,
        better: if place == 0 { none } else { best },
      })
    }

    _ = survey.plant(place)
  }

  misses
}

test "the audit agrees with trying every press, wherever a player steps and slips" (
  number: IslandNumber,
  seed: u32,
) {
  set_time_limit(5m)
  var survey = Survey(island.coast_of(number)), rng = random.stream(seed, number)
  for laps in 0..2 {
    var known = Known()
    most = modeled_most(survey, edit known)
    misses = wander(edit survey, edit rng, edit known)
    audit = Audit.of(survey.workdays[laps])
    expect audit.most() == most and audit.misses == misses.sorted_by(it => (-it.cost, it.press))
    expect misses.sum(it => it.cost) == audit.most() - survey.lap.length()
    survey.begin_next_day()
  }
}
