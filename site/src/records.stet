// What the browser keeps of a player's surveys.
import storage
import ./island/island { IslandNumber }
import ./rules/bests { Bests }
import ./rules/journal { Journal }

live bests = storage.slot("paid-by-the-mile.bests", Bests())

// Each tab has its own survey, which outlasts a reload.
live latest = storage.slot("paid-by-the-mile.journal", Journal { island: 1 }, area: :tab)

pub fn best_pay(number: IslandNumber) -> Int? { @bests.value.on(number) }

pub fn note_pay(number: IslandNumber, pay: Int) { @bests.change(it => it.note(number, pay)) }

// The survey of this island that the tab was in the middle of, or else a new one.
pub fn journal_for(number: IslandNumber) -> Journal {
  if @latest.value.island == number { @latest.value } else { Journal { island: number } }
}

pub fn save(journal: Journal) { @latest.set(journal) }
