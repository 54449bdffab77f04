// A survey is saved as the moves that were made. It's restored by making them again, so whatever is
// found in storage has to get past the same rules as a player.
import json { Json }
import ../island/island { IslandNumber }
import ./survey { Survey }

pub type Move = plant(Int) | make_camp | begin_next_day
pub Move is Json

pub data Journal { island: IslandNumber, moves: List<Move> = [] }
pub Journal is Json

pub fn Journal.replay(self) -> Survey {
  var survey = Survey(island.coast_of(@island))
  for move in @moves {
    match move {
      :plant(place) => _ = survey.plant(place)
      :make_camp => survey.make_camp()
      :begin_next_day => survey.begin_next_day()
    }
  }

  survey
}

test "made-up moves earn nothing" {
  moves: List<Move> = [
    :begin_next_day, :plant(-1), :plant(Int.max_value()), :plant(1), :plant(80000),
  ]
  survey = Journal { island: 3, moves }.replay()
  expect (survey.day, survey.presses, survey.lap.steps(), survey.pay()) == (1, 4, 0, 0)
}
