// The surveys in which this tab has made moves of its own.
import storage
import ../island/island { IslandNumber }
import ../rules/journal { Journal, Move }

// Each tab has its own survey, which outlasts a reload.
live latest = storage.slot("paid-by-the-mile.journal", Journal { island: 1 }, area: :tab)

// The moves on each island that the tab has left, since an address can lead away at any time.
live set_aside =
  storage.slot("paid-by-the-mile.set-aside", Map<IslandNumber, List<Move>>(), area: :tab)

// The survey of this island that the tab was in the middle of, or else a new one.
pub fn journal_for(number: IslandNumber) -> Journal {
  if @latest.found is some(journal) and journal.island == number { return journal }
  Journal { island: number, moves: @set_aside.value.get(number) else [] }
}

pub fn has_moves_on(number: IslandNumber) -> Bool { not journal_for(number).moves.is_empty() }

pub fn read_again() {
  @latest.read_again()
  @set_aside.read_again()
}

pub fn save(journal: Journal) {
  if @latest.found is some(left) and left.island != journal.island {
    @set_aside.change(it => it[left.island] = left.moves)
  }

  @latest.set(journal)
}

pub fn give_up(number: IslandNumber) { save(Journal { island: number }) }
