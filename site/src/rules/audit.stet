// What the Admiralty's auditors find when they go over a closed lap.
import ./lap { Lap }
import ./prospects { Prospects }
import ./swing { Kind, kind_of }
import ./workday { Workday }

// This many of the dearest misses are numbered, in the book and on the chart.
const listed_count = 3

pub data Better { place: Int, kind: Kind }

// A press that cost something. `press` counts all of the day's from 0, and `step` counts from 1 the
// step that it was, or that it came before. A slip has no better crossing.
pub data Miss { key press: Int, step: Int, stop: Int, cost: Int, better: Better? }

pub type Audit {
  pub readonly route: Lap,
  // The dearest come first. This is none for a lap with a step to a place just past a crossing,
  // which can beat every way home. The page never offers one, so only an edited journal has it.
  pub readonly misses: List<Miss>?,
}

pub fn Audit.of(workday: Workday) -> Audit {
  var prospects = Prospects(workday.lap.coast, workday.lap.reach, Size(workday.daylight))
  route = prospects.route()
  if not keeps_to_open_crossings(workday.lap) { return Audit { route, misses: none } }
  Audit { route, misses: find_misses(edit prospects, workday).sorted_by(miss => -miss.cost) }
}

pub fn Audit.most(self) -> Int { @route.length() }

pub fn Audit.listed(self) -> List<Miss> {
  misses = @misses else return []
  misses[..min(misses.size, listed_count)]
}

pub fn Audit.others(self) -> List<Miss> {
  misses = @misses else return []
  misses[min(misses.size, listed_count)..]
}

fn keeps_to_open_crossings(lap: Lap) -> Bool {
  for i in 1..lap.stops.size {
    open = lap.reach.open_crossings(lap.coast.value, lap.stops[i - 1])
    if not open.has(lap.stops[i]) { return false }
  }

  true
}

fn find_misses(edit prospects: Prospects, workday: Workday) -> List<Miss> {
  var misses = List<Miss>()
  for press in 0..workday.presses() {
    cost =
      most_after(edit prospects, workday, press) - most_after(edit prospects, workday, press + 1)
    if cost == 0 { continue }
    steps = workday.progress[press]
    stop = workday.lap.stops[steps]
    is_slip = workday.progress[press + 1] == steps
    better = if is_slip { none } else { better_at(edit prospects, stop, workday.daylight - press) }
    misses.push(Miss { press, step: steps + 1, stop, cost, better })
  }

  misses
}

// The most that the lap could still have come to, after so many presses.
fn most_after(edit prospects: Prospects, workday: Workday, presses: Int) -> Int {
  steps = workday.progress[presses]
  rest = prospects.most_from(workday.lap.stops[steps], workday.daylight - presses)
  steps * workday.lap.reach.ruler + (rest else panic("the player found a way home"))
}

fn better_at(edit prospects: Prospects, stop: Int, light: Int) -> Better {
  place = prospects.better_crossing(stop, light) else panic("the player found a way home")
  Better {
    place,
    kind: kind_of(place, prospects.reach.open_crossings(prospects.coast.value, stop)),
  }
}
