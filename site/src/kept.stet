// The unfinished survey of each island that the browser keeps for whichever tab comes there next.
import json
import page { Storage }
import ./island/island { IslandNumber }
import ./rules/journal { Journal, Voyage }

// Whether the browser refused this tab's latest move, as it does when its storage is full.
pub var has_failed = false

// Each island has a key of its own, so one that's damaged costs no other its survey.
fn key_of(number: IslandNumber) -> Text { "paid-by-the-mile.kept.{number}" }

pub fn survey_of(number: IslandNumber) -> Voyage? {
  Voyage.from_kept(number, try Storage.get(:local, key_of(number)))
}

// This writes the whole journal, and never adds to what's there, which may be another tab's.
pub fn keep(journal: Journal) {
  @has_failed = not Storage.set(:local, key_of(journal.island), json.encode(journal))
}

pub fn discard(number: IslandNumber) { _ = Storage.set(:local, key_of(number), none) }
