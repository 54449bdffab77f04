// Surveys that have already been played, for a test that begins near the end of one.
import ../island/island { IslandNumber }
import ../rules/journal { Journal, Voyage }
import ../rules/prospects { Prospects }
import ../rules/survey { Survey, day_count, lap_count }
import ../rules/terms { Habit }

// A hasty player takes every short cut, and a greedy one every long way, whatever the light. One
// who goes by the book takes the long way only while there's light to spare.
pub type Style = hasty | greedy | by_the_book

fn Style.choice(self, survey: Survey) -> Int {
  is_long_way = self == :greedy or (self == :by_the_book and survey.outlook() == :ample)
  habit = if is_long_way { Habit.greedy } else { Habit.hasty }
  habit.choice(survey.lap) else panic("the dividers are stranded")
}

pub fn unplayed(island: IslandNumber) -> Voyage { Voyage(Journal { island }) }

// Sets out on the next day, if this one has ended.
pub fn begin_day(edit voyage: Voyage) {
  if voyage.survey.stage() != :walking { _ = voyage.make(:begin_next_day) }
}

fn walk_day(edit voyage: Voyage, style: Style) {
  begin_day(edit voyage)
  while voyage.survey.stage() == :walking { _ = voyage.make(:plant(style.choice(voyage.survey))) }
}

pub fn lose_day(edit voyage: Voyage) {
  begin_day(edit voyage)
  _ = voyage.make(:make_camp)
}

// A survey after one day's walk in each of these styles.
pub fn after_days(island: IslandNumber, styles: [Style]) -> Voyage {
  var voyage = unplayed(island)
  for style in styles { walk_day(edit voyage, style) }
  voyage
}

// The same, but if there are fewer styles than laps, so many days are lost first that it's
// finished.
pub fn played(island: IslandNumber, styles: [Style]) -> Voyage {
  var voyage = unplayed(island)
  if styles.size < lap_count {
    for _ in styles.size..day_count { lose_day(edit voyage) }
  }

  for style in styles { walk_day(edit voyage, style) }
  voyage
}

// Walks all the rest of a survey in one style.
pub fn played_out(take voyage: Voyage, style: Style) -> Voyage {
  while not voyage.survey.is_over() { walk_day(edit voyage, style) }
  voyage
}

pub fn before_last_move(voyage: Voyage) -> Journal {
  Journal { ..voyage.journal, moves: voyage.journal.moves[..voyage.journal.moves.size - 1] }
}

// A survey with one move for each letter: L the long way, S the short cut, x a slip, and / to set
// out on a new day.
pub fn pressed(island: IslandNumber, letters: Str) -> Voyage {
  var voyage = unplayed(island)
  for letter in letters.chars {
    open = voyage.survey.lap.open_crossings()
    _ = voyage.make(match letter {
      'L' => :plant(open[0])
      'S' => :plant(open[open.size - 1])
      'x' => :plant(0)
      '/' => :begin_next_day
      else => panic("no move has the letter {letter}")
    })
  }

  voyage
}

// A finished survey that walks the auditors' route on every lap.
pub fn faultless(island: IslandNumber) -> Voyage {
  var voyage = unplayed(island)
  for _ in 0..lap_count {
    begin_day(edit voyage)
    survey = voyage.survey
    var prospects = Prospects(survey.coast, survey.lap.reach, Size(survey.daylight))
    for place in prospects.route().stops[1..] { _ = voyage.make(:plant(place)) }
  }

  voyage
}

// Lap 1 with one step that's accepted, but is to a place just past an open crossing.
pub fn edited(island: IslandNumber) -> Voyage {
  var voyage = unplayed(island), has_strayed = false
  while voyage.survey.stage() == :walking {
    lap = voyage.survey.lap
    var place = Style.hasty.choice(voyage.survey)
    if not has_strayed and lap.judge(place + 1) == :accepted {
      place += 1
      has_strayed = true
    }

    _ = voyage.make(:plant(place))
  }

  expect has_strayed and voyage.survey.stage() == :home
  voyage
}
