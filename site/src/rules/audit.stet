// What the Admiralty's auditors find when they go over a closed lap.
import ./coast { Coast }
import ./lap { Lap, Reach, look_around }
import ./prospects {
  Prospects, could_come_to, every_way_is_counted, is_better, is_offered, more_light_never_pays_less,
  no_step_beats_the_most, takes_better_crossings, true_most,
}
import ./swing { Kind, is_kind_of, kind_of }
import ./workday { Workday }

part proofs/audit

// This many of the dearest misses are numbered, in the book and on the chart.
const listed_count = 3

pub data Better { place: Int, kind: Kind }

// A press that cost something. `press` counts all of the day's from 0, and `step` counts from 1 the
// step that it was, or that it came before. A slip has no better crossing.
pub data Miss { key press: Int, step: Int, stop: Int, cost: Int, better: Better? }

pub type Audit {
  pub readonly route: Lap,
  // The dearest come first. This is none for a lap with a step to a place just past a crossing,
  // which can beat every way home. The page never offers one, so only an edited journal has it.
  pub readonly misses: List<Miss>?,
}

pub fn Audit.of(workday: Workday) -> Audit {
  spec lap = workday.lap
  spec daylight = workday.daylight

  // The most can really be walked, on this coast, with this ruler and within the day's light.
  claim result.route.is_closed() and is_offered(result.route) and result.route.steps() <= daylight
  claim identical(result.route.coast, lap.coast) and result.route.reach == lap.reach
  claim result.most() == result.route.length() and could_come_to(lap, 0, daylight) == result.most()
  claim takes_better_crossings(result.route, daylight)

  // Every penny is accounted for, on every lap that the page can have offered.
  claim (result.misses is not none) == is_offered(lap)
  claim if result.misses is some(misses) {
    misses.sum(miss => miss.cost) == result.most() - lap.length()
  }

  // Those are just the presses that cost anything, the dearest first and the earlier in a tie.
  claim if result.misses is some(misses) { are_the_misses(misses, workday, workday.presses()) }
  claim if result.misses is some(misses) {
    every i in 1..misses.size {
      misses[i - 1].cost > misses[i].cost
        or misses[i - 1].cost == misses[i].cost and misses[i - 1].press < misses[i].press
    }
  }

  var prospects = Prospects(workday.lap.coast, workday.lap.reach, Size(workday.daylight))
  route = prospects.route()
  if not keeps_to_open_crossings(workday.lap) { return Audit { route, misses: none } }
  Audit { route, misses: find_misses(edit prospects, workday).sorted_by(miss => -miss.cost) }
}

// No way round that the page offers pays more than the auditors say that the lap could have.
pub proof fn no_way_pays_more(workday: Workday, other: Lap) {
  require identical(other.coast, workday.lap.coast) and other.reach == workday.lap.reach
  require other.is_closed() and is_offered(other) and other.steps() <= workday.daylight
  claim if Audit.of(workday) returns audit { other.length() <= audit.most() }

  every_way_is_counted(other, 0, workday.daylight)
}

pub fn Audit.most(self) -> Int { @route.length() }

pub fn Audit.listed(self) -> List<Miss> {
  misses = @misses else return []
  misses[..min(misses.size, listed_count)]
}

pub fn Audit.others(self) -> List<Miss> {
  // Each miss is either numbered or among the others.
  claim @listed() + result == (@misses else [])
  claim @listed().size == 3 or @listed().size < 3 and result.is_empty()

  misses = @misses else return []
  misses[min(misses.size, listed_count)..]
}

fn keeps_to_open_crossings(lap: Lap) -> Bool {
  claim result == is_offered(lap)

  for i in 1..lap.stops.size {
    open = lap.reach.open_crossings(lap.coast.value, lap.stops[i - 1])
    if not open.has(lap.stops[i]) { return false }
  }

  true
}

fn find_misses(edit prospects: Prospects, workday: Workday) -> List<Miss> {
  proved require is_for(prospects, workday) and is_offered(workday.lap)
  claim are_the_misses(result, workday, workday.presses())
  claim every later in 0..result.size {
    every earlier in 0..later { result[earlier].press < result[later].press }
  }

  claim could_come_to(workday.lap, 0, workday.daylight)
    == workday.lap.length() + result.sum(miss => miss.cost)

  proof every_way_is_counted(workday.lap, 0, workday.daylight)
  var misses = List<Miss>()
  for press in 0..workday.presses() {
    invariant is_for(prospects, workday) and are_the_misses(misses, workday, press)
    invariant every later in 0..misses.size {
      every earlier in 0..later { misses[earlier].press < misses[later].press }
    }

    invariant could_come_to(workday.lap, workday.progress[press], workday.daylight - press)
        is some(most)
      and could_come_to(workday.lap, 0, workday.daylight) == most + misses.sum(miss => miss.cost)

    proof no_press_gains(workday, press)
    cost =
      most_after(edit prospects, workday, press) - most_after(edit prospects, workday, press + 1)
    if cost == 0 { continue }
    steps = workday.progress[press]
    stop = workday.lap.stops[steps]
    is_slip = workday.progress[press + 1] == steps
    better = if is_slip { none } else { better_at(edit prospects, stop, workday.daylight - press) }
    misses.push(Miss { press, step: steps + 1, stop, cost, better })
  }

  misses
}

// The most that the lap could still have come to, after so many presses.
fn most_after(edit prospects: Prospects, workday: Workday, presses: Int) -> Int {
  proved require is_for(prospects, workday)
  claim is_for(prospects, workday)
  claim could_come_to(workday.lap, workday.progress[presses], workday.daylight - presses) == result

  steps = workday.progress[presses]
  rest = prospects.most_from(workday.lap.stops[steps], workday.daylight - presses)
  steps * workday.lap.reach.ruler + (rest else panic("the player found a way home"))
}

fn better_at(edit prospects: Prospects, stop: Int, light: Int) -> Better {
  proved require not prospects.reach.closes_at(prospects.coast.value, stop)
  claim identical(prospects.coast, old prospects.coast)
    and prospects.reach == old prospects.reach
    and prospects.daylight == old prospects.daylight
  claim is_named_truly(result, prospects.coast.value, prospects.reach, stop, light)

  place = prospects.better_crossing(stop, light) else panic("the player found a way home")
  Better {
    place,
    kind: kind_of(place, prospects.reach.open_crossings(prospects.coast.value, stop)),
  }
}

spec fn cost_of(workday: Workday, press: Int) -> Int? {
  require 0 <= press < workday.presses()

  light = workday.daylight - press
  before = could_come_to(workday.lap, workday.progress[press], light) else return none
  after = could_come_to(workday.lap, workday.progress[press + 1], light - 1) else return none
  before - after
}

// Of the day's first so many presses, these are all that cost anything, and no others.
spec fn are_the_misses(misses: [Miss], workday: Workday, presses: Int) -> Bool {
  require presses <= workday.presses()

  every miss in misses { miss.press < presses and is_a_miss(miss, workday) }
    and every press in 0..presses {
      cost_of(workday, press) == 0 or any miss in misses { miss.press == press }
    }
}

spec fn is_a_miss(miss: Miss, workday: Workday) -> Bool {
  if not (0 <= miss.press < workday.presses()) { return false }
  (lap, steps) = (workday.lap, workday.progress[miss.press])
  miss.cost > 0
    and cost_of(workday, miss.press) == miss.cost
    and miss.step == steps + 1
    and miss.stop == lap.stops[steps]
    and (miss.better is none) == (workday.progress[miss.press + 1] == steps)
    and if miss.better is some(better) {
      is_named_truly(better, lap.coast.value, lap.reach, miss.stop, workday.daylight - miss.press)
    }
}

spec fn is_named_truly(better: Better, coast: Coast, reach: Reach, stop: Int, light: Int) -> Bool {
  (_, open) = look_around(coast, reach, stop) else return false
  is_better(coast, reach, stop, light, better.place) and is_kind_of(better.kind, better.place, open)
}
