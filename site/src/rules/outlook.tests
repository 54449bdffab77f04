import random
import ../island/island { IslandNumber, island_count }
import ./lap { Lap }
import ./survey { Survey }
import ./swing { Swing }

// The open crossings that the page offers, from the long way to the short cut.
fn offered(lap: Lap) -> List<Int> {
  swing = Swing.of(lap, :by_hand) else panic("the dividers are stranded")
  expect swing.crossings.all(it => (it.kind != :refused) == (lap.judge(it.place) == :accepted))
  swing.crossings.filter(it => it.kind != :refused).map(it => it.place).sorted()
}

// Plays by the book. While there's light to spare, `pick` chooses one of so many open crossings.
fn heed_the_book(number: IslandNumber, pick: fn(Int) -> Int) -> Survey {
  var survey = Survey(island.coast_of(number))
  while not survey.is_over() {
    survey.begin_next_day()
    open = offered(survey.lap)
    _ = survey.plant(open[if survey.outlook() == :ample { pick(open.size) } else { open.size - 1 }])
  }

  survey
}

test "on every island, taking each long way that the book allows closes four laps in four days" {
  set_time_limit(10m)
  var lost = List<Int>()
  for count in 1..=island_count {
    survey = heed_the_book(IslandNumber.of(count) else panic("no such island"), _ => 0)
    if (survey.day, survey.charted.size) != (4, 4) { lost.push(count) }
  }

  expect lost.size == 0
}

test "any open crossing is safe while there's light to spare" (number: IslandNumber, seed: u32) {
  var rng = random.new(seed)
  survey = heed_the_book(number, count => rng.below(count))
  expect (survey.day, survey.charted.size) == (4, 4)
}
