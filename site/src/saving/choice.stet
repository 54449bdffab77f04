// Which survey of an island a tab is to show: its own, or the one that's kept for every tab.
import ../island/island { IslandNumber }
import ../rules/journal { Journal, Voyage }
import ./kept
import ./own

// A survey that's taken up is the kept one.
pub data Choice { voyage: Voyage, is_taken_up: Bool = false }

// What was kept when the player chose to survey the island again. It isn't taken up while the tab
// shows no moves, and it's forgotten as soon as anything else is kept.
var passed_over: Text? = none

// The tab's own survey comes first, then the one that's kept, and then a new one.
pub fn on_arriving(island: IslandNumber) -> Choice {
  journal = own.journal_for(island)
  if journal.moves.is_empty() and kept.survey_of(island) is some(voyage) {
    return Choice { voyage, is_taken_up: true }
  }

  Choice { voyage: Voyage(journal) }
}

// Another page of this tab may have saved since this one was left.
pub fn on_coming_back(island: IslandNumber) -> Choice {
  own.read_again()
  on_arriving(island)
}

// This and the next give up the tab's own survey of the island, and leave the kept one alone.
pub fn on_sailing(from: IslandNumber, to: IslandNumber) -> Choice {
  there = on_arriving(to)
  own.give_up(from)
  there
}

pub fn on_starting_over(island: IslandNumber) -> Choice {
  own.give_up(island)
  @passed_over = kept.text_of(island)
  Choice { voyage: Voyage(Journal { island }) }
}

// The kept survey, if a tab that shows `shown` is behind it.
pub fn on_catching_up(shown: Journal) -> Choice? {
  text = kept.text_of(shown.island)
  if shown.moves.is_empty() and text == @passed_over { return none }
  @passed_over = none
  voyage = try Voyage.from_kept(shown, try text)

  // A tab that has played here keeps these moves too, whatever becomes of the kept survey.
  if own.has_moves_on(shown.island) { own.save(voyage.journal) }
  Choice { voyage, is_taken_up: true }
}
