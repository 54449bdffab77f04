// The best pay that a player has had on each island.
import json { Json }
import ../island/island { IslandNumber }

// The pay is in pence.
pub type Bests { pay: Map<IslandNumber, Int> = Map() }
  // A best never falls, and is never forgotten.
  claim every method {
    every number, best in old @pay { @pay.get(number) is some(now) and now >= best }
  }

pub Bests is Json

pub fn Bests.new() -> Bests { Bests {} }

pub fn Bests.on(self, number: IslandNumber) -> Int? { @pay.get(number) }

// A survey that earned nothing sets no best.
pub fn Bests.note(edit self, number: IslandNumber, pay: Int) {
  claim (@on(number) else 0) == max(pay, (old self).on(number) else 0)
  claim if pay <= 0 and (old self).on(number) is none { @on(number) is none }
  claim every other: IslandNumber { other == number or @on(other) == (old self).on(other) }

  if pay > (@pay.get(number) else 0) { @pay[number] = pay }
}

test "a best is the most that's been earned on that island" {
  var bests = Bests()
  for (number, pay) in [(IslandNumber(3), 500), (4, 0), (3, 900), (5, 200), (3, 700)] {
    bests.note(number, pay)
  }

  expect (bests.on(3), bests.on(4), bests.on(5)) == (900, none, 200)
}
