// The most that's still to be earned on a lap, from any place and with any light.
import ./coast { Coast }
import ./lap { Lap, Reach }

// The ways part and meet again many times, so each place is worked out just once, when it's first
// needed. Its row has the answer for each amount of light, from none to a whole day's.
pub type Prospects {
  pub readonly coast: Frozen<Coast>,
  pub readonly reach: Reach,
  pub readonly daylight: Size,
  rows: Map<Int, List<Int?>> = Map(),
}

pub fn Prospects.new(take coast: Frozen<Coast>, reach: Reach, daylight: Size) -> Prospects {
  Prospects { coast, reach, daylight }
}

// The greatest length of any way home from a place, or none if no way fits in the light.
pub fn Prospects.most_from(edit self, place: Int, light: Int) -> Int? {
  require 0 <= light <= @daylight

  @work_out(place)
  @rows[place][light]
}

fn Prospects.work_out(edit self, place: Int) {
  if @rows.has(place) { return }
  if @reach.closes_at(@coast.value, place) {
    @rows[place] = List.filled(@daylight + 1, some(@coast.span(place, 0)))
    return
  }

  var row: List<Int?> = List.filled(@daylight + 1, none)
  for next in @reach.open_crossings(@coast.value, place) {
    @work_out(next)
    raise(edit row, @rows[next], @reach.ruler)
  }

  @rows[place] = row
}

// Allows for one more first step, which adds a ruler and uses one of the light.
fn raise(edit row: List<Int?>, onward: [Int?], ruler: Int) {
  for light in 1..row.size {
    rest = onward[light - 1] else continue
    row[light] = max(row[light] else 0, ruler + rest)
  }
}

// The open crossing that keeps the most, and of equals the nearest along the shore.
pub fn Prospects.better_crossing(edit self, place: Int, light: Int) -> Int? {
  require 0 < light <= @daylight

  most = try @most_from(place, light)
  for next in @reach.open_crossings(@coast.value, place) {
    if @most_from(next, light - 1) == most - @reach.ruler { return next }
  }

  none
}

// The auditors' route, which takes the better crossing at every stop from the flag.
pub fn Prospects.route(edit self) -> Lap {
  var lap = Lap(@coast, @reach)
  while not lap.is_closed() {
    next = @better_crossing(lap.pivot(), @daylight - lap.steps())
    _ = lap.step_to(next else panic("a day always has light for the short cuts"))
  }

  lap
}
