// What a surveyor is allowed for one lap. It's fitted to the coast, so that every island is fair.
import ./coast { Coast, has_no_jumps, mile, span_changes_slowly }
import ./lap { Lap, Reach }

part proofs/terms

// Even on a smooth coast, a step may pass over this many rulers of shore.
const least_stretch_in_rulers = 5

// The quickest way round always leaves at least this much daylight, for slips.
const least_spare_light = 2

// `daylight` is counted in presses, each of which is a step or a slip.
pub data Terms { reach: Reach, daylight: Int } where daylight > 0

// The two plain ways to walk: always to the nearest crossing along the shore, or to the farthest.
pub type Habit = greedy | hasty

// There's light for most of the inlets, but seldom for all of them.
pub fn Terms.new(coast: Frozen<Coast>, ruler: Int) -> Terms {
  require ruler > 0
  claim result.reach.ruler == ruler
  claim if can_be_walked(coast.value, ruler) { always_has_a_step(coast.value, result.reach) }

  skip = longest_forced_skip(coast.value, ruler)
  stretch = max(skip, least_stretch_in_rulers * ruler)
  reach = Reach { ruler, stretch: stretch.ceil_div(mile) * mile }
  proof if can_be_walked(coast.value, ruler) { stretch_is_enough(coast.value, reach, skip) }
  fewest = Habit.hasty.finish(Lap(coast, reach)).steps()
  most = Habit.greedy.finish(Lap(coast, reach)).steps()
  Terms { reach, daylight: fewest + max(least_spare_light, (most - fewest) * 2 / 3) }
}

// The first step needs some of the shore to be at least one ruler from the flag.
pub spec fn can_be_walked(coast: Coast, ruler: Int) -> Bool {
  has_no_jumps(coast) and any place in 0..coast.length { coast.span(0, place) >= ruler }
}

// Wherever the point is planted, either the lap closes or there's a step that would be accepted.
pub spec fn always_has_a_step(coast: Coast, reach: Reach) -> Bool {
  opaque

  every pivot in 0..coast.length {
    reach.closes_at(coast, pivot) or has_a_step(coast, reach, pivot)
  }
}

pub spec fn has_a_step(coast: Coast, reach: Reach, pivot: Int) -> Bool {
  any place in pivot + 1..coast.length {
    place - pivot <= reach.stretch and coast.span(pivot, place) == reach.ruler
  }
}

// A bound on how much shore can lie between any place and its first crossing. If a step may skip
// that much, then the dividers can never be stranded.
//
// Only some places are tried, each with a ruler that's longer by the spacing between them. Where
// the shore has left that wider circle, it has also left the true circle of each untried neighbor.
fn longest_forced_skip(coast: Coast, ruler: Int) -> Int {
  require ruler > 0
  claim if has_no_jumps(coast) { leaves_each_circle(coast, ruler, result, coast.length) }

  spacing = ruler / 8 + 1
  var longest = 0, place = 0
  while place < coast.length {
    invariant if has_no_jumps(coast) {
      leaves_each_circle(coast, ruler, longest, min(place, coast.length))
    }

    end = place + coast.length
    crossing = coast.first_crossing(place, ruler + spacing + 1, place, end) else end
    longest = max(longest, crossing - place)
    prove every pivot in place..place + spacing {
      if has_no_jumps(coast) and crossing < end {
        pivot < crossing and coast.span(pivot, crossing) >= ruler
      }
    } by {
      span_changes_slowly(coast, crossing, place, pivot)
    }

    place += spacing
  }

  longest
}

// From each pivot before `end`, the shore gets a ruler away within `skip`, unless that's all of it.
spec fn leaves_each_circle(coast: Coast, ruler: Int, skip: Int, end: Int) -> Bool {
  require end <= coast.length

  skip >= coast.length or every pivot in 0..end {
    any far: Int {
      pivot < far <= pivot + skip and coast.span(pivot, far) >= ruler
    }
  }
}

// The crossing that a habit picks, if any is open.
pub fn Habit.choice(self, lap: Lap) -> Int? {
  open = lap.open_crossings()
  if self == :greedy { open.min() } else { open.max() }
}

// Walks the rest of a lap, with no thought for the daylight.
pub fn Habit.finish(self, take lap: Lap) -> Lap {
  while not lap.is_closed() {
    place = @choice(lap) else break
    _ = lap.step_to(place)
  }

  lap
}
