// The best pay that a player has had on each island, which all tabs share.
import storage
import ../island/island { IslandNumber }
import ../rules/bests { Bests }

live bests = storage.slot("paid-by-the-mile.bests", Bests())

pub fn of_island(number: IslandNumber) -> Int? { @bests.value.on(number) }

pub fn note(number: IslandNumber, pay: Int) { @bests.change(it => it.note(number, pay)) }
