// Surveys that have already been played, for a test that begins near the end of one.
import ./island/island { IslandNumber }
import ./rules/journal { Journal, Voyage }
import ./rules/survey { day_count, lap_count }
import ./rules/terms { Habit }

// A finished survey that closes one lap by each of these habits. If there are too few, the days
// before them are lost. A greedy lap takes the long way only while there's light to spare.
pub fn played(island: IslandNumber, habits: [Habit]) -> Voyage {
  var voyage = Voyage(Journal { island })
  if habits.size < lap_count {
    for _ in habits.size..day_count {
      _ = voyage.make(:begin_next_day)
      _ = voyage.make(:make_camp)
    }
  }

  for habit in habits {
    _ = voyage.make(:begin_next_day)
    while voyage.survey.stage() == :walking {
      heeding = if voyage.survey.outlook() == :ample { habit } else { Habit.hasty }
      place = heeding.choice(voyage.survey.lap) else panic("the dividers are stranded")
      _ = voyage.make(:plant(place))
    }
  }

  voyage
}

pub fn before_last_move(voyage: Voyage) -> Journal {
  Journal { ..voyage.journal, moves: voyage.journal.moves[..voyage.journal.moves.size - 1] }
}
