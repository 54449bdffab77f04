// The unfinished survey of each island that the browser keeps for whichever tab comes there next.
import json
import page { Storage }
import storage
import ../island/island { IslandNumber, island_count }
import ../rules/journal { Journal, Voyage }

// The islands that have been moved on, the latest first. Not all of them still have a survey.
live order = storage.slot("paid-by-the-mile.last-played", List<IslandNumber>())

// Whether the browser refused this tab's latest move, as it does when its storage is full.
pub var has_failed = false

// Each island has a key of its own, so one that's damaged costs no other its survey.
fn key_of(number: IslandNumber) -> Text { "paid-by-the-mile.kept.{number}" }

pub fn text_of(number: IslandNumber) -> Text? { Storage.get(:local, key_of(number)) }

pub fn survey_of(number: IslandNumber) -> Voyage? {
  Voyage.from_kept(Journal { island: number }, try text_of(number))
}

// The island whose kept survey was most recently moved in.
pub fn latest_island() -> IslandNumber? {
  // All the others are tried too, in case the order has been damaged.
  islands = @order.value + List.filled_by(island_count, i => IslandNumber(i + 1))
  islands.first_where(number => survey_of(number) is not none)
}

pub fn note_move(voyage: Voyage) {
  if voyage.survey.is_over() { discard(voyage.journal.island) } else { keep(voyage.journal) }
}

// This writes the whole journal, and never adds to what's there, which may be another tab's.
fn keep(journal: Journal) {
  number = journal.island
  @has_failed = not Storage.set(:local, key_of(number), json.encode(journal))
  @order.change(it => it = [number] + it.filter(other => other != number))
}

pub fn discard(number: IslandNumber) { _ = Storage.set(:local, key_of(number), none) }
