// How the light that's left compares with the ways home, which is what the page's advice rests on.
import ./coast { Coast }
import ./lap { Reach, look_around }

part proofs/outlook

// The short cuts have to leave this many steps of light, for there to be any to spare.
const margin = 2

// A short cut can land badly for the steps after it, so `another_way` may get home when they don't.
pub type Outlook = ample | tight | another_way | too_late

// The outlook for a surveyor who stands at `from`, with light for that many more steps.
pub fn Outlook.of(coast: Coast, reach: Reach, from: Int, light: Int) -> Outlook {
  claim (result == :too_late) == not has_way_home(coast, reach, from, light)
  claim if not reach.closes_at(coast, from) { result == true_outlook(coast, reach, from, light) }

  if not short_cuts_fit(coast, reach, from, light) {
    return if any_way_fits(coast, reach, from, light) { :another_way } else { :too_late }
  }

  is_any_step_safe =
    reach.open_crossings(coast, from).all(next => short_cuts_fit(coast, reach, next, light - 1))
  if is_any_step_safe and short_cuts_fit(coast, reach, from, light - margin) {
    :ample
  } else {
    :tight
  }
}

// The advice that's owed, which is the first of these that's true.
pub spec fn true_outlook(coast: Coast, reach: Reach, from: Int, light: Int) -> Outlook {
  if not has_way_home(coast, reach, from, light) { return :too_late }
  if not is_home_by_short_cuts(coast, reach, from, light) { return :another_way }
  if is_home_by_short_cuts(coast, reach, from, light - 2)
      and every next in open_at(coast, reach, from) {
        is_home_by_short_cuts(coast, reach, next, light - 1)
      } {
    return :ample
  }

  :tight
}

// A surveyor who does as the book says always has light for the step, and is never told afterward
// that the short cuts won't do. So that goes on until the lap closes.
pub proof fn heeding_is_safe(coast: Coast, reach: Reach, from: Int, light: Int, next: Int) {
  require not reach.closes_at(coast, from)
  claim if Outlook.of(coast, reach, from, light) returns advice {
    if advice == :ample and reach.open_crossings(coast, from).has(next)
        or advice == :tight and reach.open_crossings(coast, from).max() == next {
      light > 0
        and if Outlook.of(coast, reach, next, light - 1) returns after { after is :ample | :tight }
    }
  }
}

// Whether taking every short cut gets home in `light` steps or fewer.
fn short_cuts_fit(coast: Coast, reach: Reach, from: Int, light: Int) -> Bool {
  claim if result { has_way_home(coast, reach, from, light) }
  claim result == is_home_by_short_cuts(coast, reach, from, light)

  if light < 0 { return false }
  if reach.closes_at(coast, from) { return true }
  short_cut = reach.open_crossings(coast, from).max() else return false
  short_cuts_fit(coast, reach, short_cut, light - 1)
}

// Whether any run of open crossings does. The ways part and meet again many times, so each place is
// tried just once, in the round for the fewest steps that reach it.
fn any_way_fits(coast: Coast, reach: Reach, from: Int, light: Int) -> Bool {
  claim result == has_way_home(coast, reach, from, light)

  var reached = Set.of([from]), latest: List<Int> = [from]
  for steps in 0..=light {
    // No way home has been made up, and none has been lost.
    invariant every place in latest {
      if has_way_home(coast, reach, place, light - steps) {
        has_way_home(coast, reach, from, light)
      }
    }

    invariant if has_way_home(coast, reach, from, light) {
      any place in reached { has_way_home(coast, reach, place, light - steps) }
    }

    invariant every place in reached { latest.has(place) or is_tried(coast, reach, place, reached) }

    spec earlier = reached
    var onward = List<Int>()
    for at, place in latest {
      invariant every other in onward {
        if has_way_home(coast, reach, other, light - steps - 1) {
          has_way_home(coast, reach, from, light)
        }
      }

      invariant every other in earlier { reached.has(other) }
      invariant every other in reached { earlier.has(other) or onward.has(other) }
      invariant every other in latest[..at] { is_tried(coast, reach, other, reached) }

      if reach.closes_at(coast, place) { return true }
      open = reach.open_crossings(coast, place)
      spec before = reached
      for i, next in open {
        invariant every other in open[..i] { reached.has(other) }
        invariant every other in onward {
          if has_way_home(coast, reach, other, light - steps - 1) {
            has_way_home(coast, reach, from, light)
          }
        }

        invariant every other in before { reached.has(other) }

        if reached.has(next) { continue }
        reached.add(next)
        onward.push(next)
      }
    }

    latest = onward
  }

  false
}

// A way home is a run of steps on open crossings. It may close the lap on the last of the light.
pub spec fn has_way_home(coast: Coast, reach: Reach, from: Int, light: Int) -> Bool {
  if light < 0 { return false }
  (is_home, open) = look_around(coast, reach, from) else return false
  is_home or any next in open { has_way_home(coast, reach, next, light - 1) }
}

// The short cut is the open crossing that's farthest along the shore.
spec fn is_home_by_short_cuts(coast: Coast, reach: Reach, from: Int, light: Int) -> Bool {
  if light < 0 { return false }
  (is_home, open) = look_around(coast, reach, from) else return false
  is_home or (open.max() is some(next) and is_home_by_short_cuts(coast, reach, next, light - 1))
}

spec fn open_at(coast: Coast, reach: Reach, place: Int) -> [Int] {
  (_, open) = look_around(coast, reach, place) else return []
  open
}

// The search has nothing more to learn from such a place.
spec fn is_tried(coast: Coast, reach: Reach, place: Int, reached: Set<Int>) -> Bool {
  (is_home, open) = look_around(coast, reach, place) else return true
  not is_home and every next in open { reached.has(next) }
}
