// What the game leaves in the browser's storage. The keys are spelled out here, and not imported,
// so that a test fails if the game renames one.
import json
import test_tabs { BrowserTab }
import ../island/island { IslandNumber, island_count }
import ../rules/journal { Journal, Move }

// Each tab has its own of these two.
pub const journal_key = "paid-by-the-mile.journal"
pub const set_aside_key = "paid-by-the-mile.set-aside"

pub const bests_key = "paid-by-the-mile.bests"
pub const last_played_key = "paid-by-the-mile.last-played"

pub fn kept_key(island: Int) -> Text { "paid-by-the-mile.kept.{island}" }

// The tab's own survey of the island where it last moved.
pub fn saved_journal(tab: BrowserTab) -> Journal? { journal_in(try tab.stored(:tab, journal_key)) }

pub fn kept_journal(tab: BrowserTab, island: Int) -> Journal? {
  journal_in(try tab.stored(:local, kept_key(island)))
}

pub fn count_presses(journal: Journal?) -> Int {
  (journal?.moves else []).count(move => move is :plant(_))
}

fn journal_in(text: Str) -> Journal {
  json.try_decode<Journal>(text) else panic("the game stored a journal that can't be read")
}

// New island picks at random, so these two put the same moves on every island but the tab's, 3.
pub fn set_aside_elsewhere(tab: BrowserTab, moves: List<Move>) {
  tab.store(:tab, set_aside_key, json.encode(other_islands().map(island => (island, moves))))
}

pub fn keep_elsewhere(tab: BrowserTab, moves: List<Move>) {
  for island in other_islands() {
    tab.store(:local, kept_key(island), json.encode(Journal { island, moves }), is_heard: false)
  }
}

fn other_islands() -> List<IslandNumber> {
  List.filled_by(island_count, i => IslandNumber(i + 1)).filter(island => island != 3)
}
