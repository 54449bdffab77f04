// What a surveyor is allowed for one lap. It's fitted to the coast, so that every island is fair.
import ./coast { Coast, mile }
import ./lap { Lap, Reach }

// Even on a smooth coast, a step may pass over this many rulers of shore.
const least_stretch_in_rulers = 5

// The quickest way round always leaves at least this much daylight, for slips.
const least_spare_light = 2

// `daylight` is counted in presses, each of which is a step or a slip.
pub data Terms { reach: Reach, daylight: Int } where daylight > 0

// The two plain ways to walk: always to the nearest crossing along the shore, or to the farthest.
pub type Habit = greedy | hasty

// There's light for most of the inlets, but seldom for all of them.
pub fn Terms.new(coast: Frozen<Coast>, ruler: Int) -> Terms {
  require ruler > 0
  claim result.reach.ruler == ruler

  stretch = max(longest_forced_skip(coast.value, ruler), least_stretch_in_rulers * ruler)
  reach = Reach { ruler, stretch: stretch.ceil_div(mile) * mile }
  fewest = Habit.hasty.finish(Lap(coast, reach)).steps()
  most = Habit.greedy.finish(Lap(coast, reach)).steps()
  Terms { reach, daylight: fewest + max(least_spare_light, (most - fewest) * 2 / 3) }
}

// A bound on how much shore can lie between any place and its first crossing. If a step may skip
// that much, then the dividers can never be stranded.
//
// Only some places are tried, each with a ruler that's longer by the spacing between them. Where
// the shore has left that wider circle, it has also left the true circle of each untried neighbor.
fn longest_forced_skip(coast: Coast, ruler: Int) -> Int {
  spacing = ruler / 8 + 1
  var longest = 0, place = 0
  while place < coast.length {
    end = place + coast.length
    crossing = coast.first_crossing(place, ruler + spacing + 1, place, end) else end
    longest = max(longest, crossing - place)
    place += spacing
  }

  longest
}

// The crossing that a habit picks, if any is open.
pub fn Habit.choice(self, lap: Lap) -> Int? {
  open = lap.open_crossings()
  if self == :greedy { open.min() } else { open.max() }
}

// Walks the rest of a lap, with no thought for the daylight.
pub fn Habit.finish(self, take lap: Lap) -> Lap {
  while not lap.is_closed() {
    place = @choice(lap) else break
    _ = lap.step_to(place)
  }

  lap
}
