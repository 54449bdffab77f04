// How the light that's left compares with the ways home, which is what the page's advice rests on.
import ./coast { Coast }
import ./lap { Reach }

// The short cuts have to leave this many steps of light, for there to be any to spare.
const margin = 2

pub type Outlook = ample | tight | too_late

// The outlook for a surveyor who stands at `from`, with light for that many more steps.
pub fn Outlook.of(coast: Coast, reach: Reach, from: Int, light: Int) -> Outlook {
  if not short_cuts_fit(coast, reach, from, light) { return :too_late }
  is_any_step_safe =
    reach.open_crossings(coast, from).all(next => short_cuts_fit(coast, reach, next, light - 1))
  if is_any_step_safe and short_cuts_fit(coast, reach, from, light - margin) {
    :ample
  } else {
    :tight
  }
}

// Whether taking every short cut gets home in `light` steps or fewer.
fn short_cuts_fit(coast: Coast, reach: Reach, from: Int, light: Int) -> Bool {
  if light < 0 { return false }
  if reach.closes_at(coast, from) { return true }
  short_cut = reach.open_crossings(coast, from).max() else return false
  short_cuts_fit(coast, reach, short_cut, light - 1)
}
