// Surveys that have already been played, for a test that begins near the end of one.
import ../island/island { IslandNumber }
import ../rules/journal { Journal, Voyage }
import ../rules/prospects { Prospects }
import ../rules/survey { day_count, lap_count }
import ../rules/terms { Habit }

// A finished survey that closes one lap by each of these habits. If there are too few, the days
// before them are lost. A greedy lap takes the long way only while there's light to spare.
pub fn played(island: IslandNumber, habits: [Habit]) -> Voyage {
  var voyage = Voyage(Journal { island })
  if habits.size < lap_count {
    for _ in habits.size..day_count {
      _ = voyage.make(:begin_next_day)
      _ = voyage.make(:make_camp)
    }
  }

  for habit in habits {
    _ = voyage.make(:begin_next_day)
    while voyage.survey.stage() == :walking {
      heeding = if voyage.survey.outlook() == :ample { habit } else { Habit.hasty }
      place = heeding.choice(voyage.survey.lap) else panic("the dividers are stranded")
      _ = voyage.make(:plant(place))
    }
  }

  voyage
}

pub fn before_last_move(voyage: Voyage) -> Journal {
  Journal { ..voyage.journal, moves: voyage.journal.moves[..voyage.journal.moves.size - 1] }
}

// A survey with one move for each letter: L the long way, S the short cut, x a slip, and / to set
// out on a new day.
pub fn pressed(island: IslandNumber, letters: Str) -> Voyage {
  var voyage = Voyage(Journal { island })
  for letter in letters.chars {
    open = voyage.survey.lap.open_crossings()
    _ = voyage.make(match letter {
      'L' => :plant(open[0])
      'S' => :plant(open[open.size - 1])
      'x' => :plant(0)
      '/' => :begin_next_day
      else => panic("no move has the letter {letter}")
    })
  }

  voyage
}

// A finished survey that walks the auditors' route on every lap.
pub fn faultless(island: IslandNumber) -> Voyage {
  var voyage = Voyage(Journal { island })
  for _ in 0..lap_count {
    _ = voyage.make(:begin_next_day)
    survey = voyage.survey
    var prospects = Prospects(survey.coast, survey.lap.reach, Size(survey.daylight))
    for place in prospects.route().stops[1..] { _ = voyage.make(:plant(place)) }
  }

  voyage
}

// Lap 1 with one step that's accepted, but is to a place just past an open crossing.
pub fn edited(island: IslandNumber) -> Voyage {
  var voyage = Voyage(Journal { island }), has_strayed = false
  while voyage.survey.stage() == :walking {
    lap = voyage.survey.lap
    var place = Habit.hasty.choice(lap) else panic("the dividers are stranded")
    if not has_strayed and lap.judge(place + 1) == :accepted {
      place += 1
      has_strayed = true
    }

    _ = voyage.make(:plant(place))
  }

  expect has_strayed and voyage.survey.stage() == :home
  voyage
}
