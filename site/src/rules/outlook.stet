// How the light that's left compares with the ways home, which is what the page's advice rests on.
import ./coast { Coast }
import ./lap { Reach }

// The short cuts have to leave this many steps of light, for there to be any to spare.
const margin = 2

// A short cut can land badly for the steps after it, so `another_way` may get home when they don't.
pub type Outlook = ample | tight | another_way | too_late

// The outlook for a surveyor who stands at `from`, with light for that many more steps.
pub fn Outlook.of(coast: Coast, reach: Reach, from: Int, light: Int) -> Outlook {
  if not short_cuts_fit(coast, reach, from, light) {
    return if any_way_fits(coast, reach, from, light) { :another_way } else { :too_late }
  }

  is_any_step_safe =
    reach.open_crossings(coast, from).all(next => short_cuts_fit(coast, reach, next, light - 1))
  if is_any_step_safe and short_cuts_fit(coast, reach, from, light - margin) {
    :ample
  } else {
    :tight
  }
}

// Whether taking every short cut gets home in `light` steps or fewer.
fn short_cuts_fit(coast: Coast, reach: Reach, from: Int, light: Int) -> Bool {
  if light < 0 { return false }
  if reach.closes_at(coast, from) { return true }
  short_cut = reach.open_crossings(coast, from).max() else return false
  short_cuts_fit(coast, reach, short_cut, light - 1)
}

// Whether any run of open crossings does. The ways part and meet again many times, so each place is
// tried just once, in the round for the fewest steps that reach it.
fn any_way_fits(coast: Coast, reach: Reach, from: Int, light: Int) -> Bool {
  var reached = Set.of([from]), latest: List<Int> = [from]
  for _ in 0..=light {
    var onward = List<Int>()
    for place in latest {
      if reach.closes_at(coast, place) { return true }
      for next in reach.open_crossings(coast, place) {
        if reached.has(next) { continue }
        reached.add(next)
        onward.push(next)
      }
    }

    latest = onward
  }

  false
}
