// The most that's still to be earned on a lap, from any place and with any light.
import ./coast { Coast }
import ./lap { Lap, Reach, look_around }

part proofs/prospects

// The ways part and meet again many times, so each place is worked out just once, when it's first
// needed. Its row has the answer for each amount of light, from none to a whole day's.
pub type Prospects {
  pub readonly coast: Frozen<Coast>,
  pub readonly reach: Reach,
  pub readonly daylight: Size,
  rows: Map<Int, List<Int?>> = Map(),
}
  claim every place, row in @rows {
    row.size == @daylight + 1
      and every light, most in row { most == true_most(@coast.value, @reach, place, light) }
  }

pub fn Prospects.new(take coast: Frozen<Coast>, reach: Reach, daylight: Size) -> Prospects {
  Prospects { coast, reach, daylight }
}

pub fn Prospects.most_from(edit self, place: Int, light: Int) -> Int? {
  require 0 <= light <= @daylight
  claim result == true_most(@coast.value, @reach, place, light)
  claim identical(self, Prospects { ..old self, rows: @rows })

  @work_out(place)
  @rows[place][light]
}

fn Prospects.work_out(edit self, place: Int) {
  claim @rows.has(place)
  claim identical(self, Prospects { ..old self, rows: @rows })

  if @rows.has(place) { return }
  if @reach.closes_at(@coast.value, place) {
    @rows[place] = List.filled(@daylight + 1, some(@coast.span(place, 0)))
    return
  }

  var row: List<Int?> = List.filled(@daylight + 1, none)
  open = @reach.open_crossings(@coast.value, place)
  for i, next in open {
    invariant every light, most in row {
      most == most_by_one_of(@coast.value, @reach, open[..i], light)
    }

    @work_out(next)
    raise(edit row, @rows[next], @reach.ruler)
  }

  @rows[place] = row
}

// Allows for one more first step, which adds a ruler and uses one of the light.
fn raise(edit row: List<Int?>, onward: [Int?], ruler: Int) {
  require row.size == onward.size
  claim row.size == onward.size
  claim every light, most in row {
    if light > 0 and onward[light - 1] is some(rest) {
      most == max((old row)[light] else 0, ruler + rest)
    } else {
      most == (old row)[light]
    }
  }

  for light in 1..row.size {
    rest = onward[light - 1] else continue
    row[light] = max(row[light] else 0, ruler + rest)
  }
}

// The open crossing that keeps the most, and of equals the nearest along the shore.
pub fn Prospects.better_crossing(edit self, place: Int, light: Int) -> Int? {
  require 0 < light <= @daylight
  proved require not @reach.closes_at(@coast.value, place)
  claim if result is some(next) { is_better(@coast.value, @reach, place, light, next) }
  claim if result is some(next) {
    true_most(@coast.value, @reach, next, light - 1) is some(rest)
      and true_most(@coast.value, @reach, place, light) == @reach.ruler + rest
  }

  claim (result is none) == (true_most(@coast.value, @reach, place, light) is none)
  claim identical(self, Prospects { ..old self, rows: @rows })

  most = try @most_from(place, light)
  open = @reach.open_crossings(@coast.value, place)
  proof most_is_greatest(@coast.value, @reach, open, light)
  for i, next in open {
    invariant every nearer in open[..i] {
      true_most(@coast.value, @reach, nearer, light - 1) != most - @reach.ruler
    }

    if @most_from(next, light - 1) == most - @reach.ruler { return next }
  }

  none
}

// The auditors' route, which takes the better crossing at every stop from the flag.
pub fn Prospects.route(edit self) -> Lap {
  claim result.is_closed() and result.steps() <= @daylight
  claim identical(result.coast, @coast) and result.reach == @reach
  claim is_offered(result) and takes_better_crossings(result, @daylight)
  claim true_most(@coast.value, @reach, 0, @daylight) == result.length()
  claim identical(self, Prospects { ..old self, rows: @rows })

  var lap = Lap(@coast, @reach)
  while not lap.is_closed() {
    invariant takes_better_crossings(lap, @daylight)
    invariant true_most(@coast.value, @reach, 0, @daylight)
      == could_come_to(lap, lap.steps(), @daylight - lap.steps())

    next = @better_crossing(lap.pivot(), @daylight - lap.steps())
    _ = lap.step_to(next else panic("a day always has light for the short cuts"))
  }

  lap
}

// The greatest length of any way home from a place, or none if no way fits in the light.
pub spec fn true_most(coast: Coast, reach: Reach, from: Int, light: Int) -> Int? {
  claim if result is some(most) { most >= 0 }
  decreases (max(light + 1, 0), 1, 0)

  if light < 0 { return none }
  (is_home, open) = look_around(coast, reach, from) else return none
  if is_home { return coast.span(from, 0) }
  most_by_one_of(coast, reach, open, light)
}

// The same, for the ways that begin with a step to one of these crossings.
spec fn most_by_one_of(coast: Coast, reach: Reach, crossings: [Int], light: Int) -> Int? {
  claim if result is some(most) { most >= 0 }
  decreases (max(light + 1, 0), 0, crossings.size)

  if light < 0 { return none }
  last = crossings.last() else return none
  earlier = most_by_one_of(coast, reach, crossings[..crossings.size - 1], light)
  rest = true_most(coast, reach, last, light - 1) else return earlier
  max(earlier else 0, reach.ruler + rest)
}

// The most that a lap could still have come to, after so many of its steps and with so much light.
pub spec fn could_come_to(lap: Lap, steps: Int, light: Int) -> Int? {
  require 0 <= steps <= lap.steps()

  rest = true_most(lap.coast.value, lap.reach, lap.stops[steps], light) else return none
  steps * lap.reach.ruler + rest
}

// The crossing is open and keeps the most, and no other that does is nearer along the shore.
pub spec fn is_better(coast: Coast, reach: Reach, from: Int, light: Int, crossing: Int) -> Bool {
  (_, open) = look_around(coast, reach, from) else return false
  kept = true_most(coast, reach, crossing, light - 1) else return false
  open.has(crossing) and every other in open {
    if true_most(coast, reach, other, light - 1) is some(rest) {
      rest < kept or rest == kept and crossing <= other
    }
  }
}

// Every step is to an open crossing, as all those that the page offers are.
pub spec fn is_offered(lap: Lap) -> Bool {
  every i in 0..lap.steps() {
    look_around(lap.coast.value, lap.reach, lap.stops[i]) is some((_, open))
      and open.has(lap.stops[i + 1])
  }
}

pub spec fn takes_better_crossings(lap: Lap, daylight: Int) -> Bool {
  every i in 0..lap.steps() {
    is_better(lap.coast.value, lap.reach, lap.stops[i], daylight - i, lap.stops[i + 1])
  }
}
