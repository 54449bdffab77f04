import ./shapes { wide_square }
import ./terms { Habit }

fn walk_home(edit survey: Survey) {
  while survey.stage() == :walking {
    _ = survey.plant(Habit.greedy.choice(survey.lap) else panic("the dividers are stranded"))
  }
}

fn slip_until_dark(edit survey: Survey) {
  while survey.stage() == :walking { expect survey.plant(0) == :behind }
}

test "each lap halves the ruler, and the survey ends after four" {
  var survey = Survey(wide_square())
  for _ in 0..4 {
    expect not survey.is_over()
    walk_home(edit survey)
    survey.begin_next_day()
  }

  expect survey.is_over() and survey.day == 4
  expect survey.charted.map(lap => (lap.reach.ruler, lap.steps()))
    == [(3200, 11), (1600, 23), (800, 47), (400, 95)]
  expect survey.pay() == 4 * 38400
}

test "a lap that the dark cuts short is unpaid, and is walked again with the same ruler" {
  var survey = Survey(wide_square())
  expect survey.plant(3200) == :accepted
  slip_until_dark(edit survey)
  expect survey.stage() == :benighted and survey.pay() == 0
  expect survey.plant(6400) is none

  survey.begin_next_day()
  expect (survey.day, survey.lap.reach.ruler, survey.lap.steps()) == (2, 3200, 0)
}

test "a lap that closes on the last of the light counts" {
  var survey = Survey(wide_square())
  for _ in 0..2 { _ = survey.plant(0) }
  walk_home(edit survey)
  expect survey.light_left() == 0 and survey.stage() == :home and survey.pay() == 38400
}

test "the survey ends on the fifth evening, however little is charted" {
  var survey = Survey(wide_square())
  for _ in 0..5 {
    expect not survey.is_over()
    slip_until_dark(edit survey)
    survey.begin_next_day()
  }

  expect survey.is_over() and survey.day == 5 and survey.charted.is_empty()
}

test "the next day can't begin halfway through this one" {
  var survey = Survey(wide_square())
  _ = survey.plant(3200)
  survey.begin_next_day()
  expect survey.day == 1 and survey.lap.steps() == 1
}

test "the outlook worsens as the spare light goes" {
  // The lap takes 11 steps, and there's light for 13.
  var survey = Survey(wide_square())
  _ = survey.plant(3200)
  var outlooks = List<Outlook>()
  for _ in 0..4 {
    outlooks.push(survey.outlook())
    _ = survey.plant(0)
  }

  expect outlooks == [:ample, :tight, :tight, :too_late]
  survey.make_camp()
  expect survey.stage() == :benighted
}

test "only the day on which a lap closed is kept for the auditors, with each slip in its place" {
  var survey = Survey(wide_square())
  _ = survey.plant(3200)
  slip_until_dark(edit survey)
  survey.begin_next_day()
  for place in [3200, 0, 6400] { _ = survey.plant(place) }
  expect survey.workdays.is_empty()

  walk_home(edit survey)
  expect survey.plant(0) is none
  expect survey.workdays.map(it => (it.daylight, it.progress))
    == [(13, [0, 1, 1, 2, 3, 4, 5, 6, 7, 8, 9, 10, 11])]
}
