// The free point of the dividers, which swings clockwise and rests at each crossing that's open.
import json { Json }
import math { pi, tau }
import ./coast { has_no_jumps }
import ./lap { Lap, Judgment, open_ones_are_on_the_circle }
import ./point { Point }

// By hand, the point stays at each crossing until it's moved on, so there's no timing to get right.
pub table Pace | label: Str | speed: F64 {
  steady       | "Steady"   | 0.85
  brisk        | "Brisk"    | 1.3
  by_hand      | "By hand"  | 1.8
}

pub Pace is Json

// These are in seconds, at a speed of 1.
const full_turn = 1.1
const least_travel = 0.14
const rest = 0.6

// At any speed the point takes this long to lift. It's one of the three guards in guards.stet.
const lift = 0.18

// Where there's a choice, the open crossing that's nearest along the shore is the long way round,
// and the farthest is the short cut.
pub type Kind = only_way | long_way | middle_way | short_cut | refused

pub data Crossing { key place: Int, point: Point, angle: F64, kind: Kind }

pub type Swing {
  pub readonly pivot: Point,
  pub readonly crossings: List<Crossing>,
  pace: Pace,
  // The point is on its way from the angle `start` to `target`, or is resting there.
  start: F64,
  target: Crossing,
  seconds: F64 = 0.0,
  age: F64 = 0.0,
}
  // The point only ever comes to rest at one of its open crossings.
  claim @target.kind != :refused and any crossing in @crossings { identical(crossing, @target) }

// The point starts from the last stop, as it does when real dividers are walked. There's no swing
// if no crossing is open, which the terms of a lap rule out until it has closed.
pub fn Swing.of(lap: Lap, pace: Pace) -> Swing? {
  // Each mark says where its crossing comes among the open ones.
  claim if result is some(swing) { are_ranked(swing.crossings, lap.open_crossings()) }

  // Every open crossing is shown, and a red cross is shown just where a press would be a slip.
  claim if has_no_jumps(lap.coast.value) and result is some(swing) {
    shows_all(swing.crossings, lap.open_crossings()) and marks_slips(swing.crossings, lap)
  }

  claim if has_no_jumps(lap.coast.value) { (result is none) == lap.open_crossings().is_empty() }

  pivot = lap.coast.point_at(lap.pivot())
  crossings = crossings_of(lap)
  prove if has_no_jumps(lap.coast.value) and lap.open_crossings().first() is some(place) {
    any it in crossings { it.place == place and it.kind != :refused }
  }

  last_stop = lap.stops.get(lap.steps() - 1)
  start = last_stop.map(place => pivot.angle_to(lap.coast.point_at(place))) else pi
  target = try next_open(crossings, start)
  Swing { pivot, crossings, pace, start, target }
}

spec fn shows_all(crossings: [Crossing], open: [Int]) -> Bool {
  every place in open {
    any it in crossings { it.place == place and it.kind != :refused }
  }
}

spec fn marks_slips(crossings: [Crossing], lap: Lap) -> Bool {
  every it in crossings { (it.kind == :refused) == (lap.judge(it.place) != :accepted) }
}

spec fn are_ranked(crossings: [Crossing], open: [Int]) -> Bool {
  every it in crossings { is_kind_of(it.kind, it.place, open) }
}

pub spec fn is_kind_of(kind: Kind, place: Int, open: [Int]) -> Bool {
  has_nearer = any other in open { other < place }
  has_farther = any other in open { other > place }
  match kind {
    :refused => not open.has(place)
    :only_way => open.has(place) and not has_nearer and not has_farther
    :long_way => open.has(place) and not has_nearer and has_farther
    :middle_way => open.has(place) and has_nearer and has_farther
    :short_cut => open.has(place) and has_nearer and not has_farther
  }
}

fn crossings_of(lap: Lap) -> List<Crossing> {
  claim are_ranked(result, lap.open_crossings())
  claim if has_no_jumps(lap.coast.value) { shows_all(result, lap.open_crossings()) }
  claim if has_no_jumps(lap.coast.value) { marks_slips(result, lap) }

  proof if has_no_jumps(lap.coast.value) { open_ones_are_on_the_circle(lap) }
  pivot = lap.coast.point_at(lap.pivot())
  open = lap.open_crossings()
  lap.crossings().map(place => {
    point = lap.coast.point_at(place)
    Crossing { place, point, angle: pivot.angle_to(point), kind: kind_of(place, open) }
  })
}

pub fn kind_of(place: Int, open: [Int]) -> Kind {
  claim if open.size < 2 or open[0] != open[1] { is_kind_of(result, place, open) }

  if not open.has(place) { return :refused }
  if open.size == 1 { return :only_way }
  if open.min() == place { return :long_way }
  if open.max() == place { :short_cut } else { :middle_way }
}

fn next_open(crossings: [Crossing], angle: F64) -> Crossing? {
  claim (result is none) == every it in crossings { it.kind == :refused }

  crossings.filter(it => it.kind != :refused).min_by(it => clockwise(angle, it.angle))
}

// How far it is from one angle to another. From an angle to itself, that's a whole turn.
fn clockwise(from: F64, to: F64) -> F64 { tau - (from - to).floor_mod(tau) }

fn Swing.travel_time(self) -> F64 {
  least_travel + full_turn * clockwise(@start, @target.angle) / tau
}

pub fn Swing.angle(self) -> F64 {
  share = min(@seconds / @travel_time(), 1.0)
  @start + clockwise(@start, @target.angle) * share * share * (3.0 - 2.0 * share)
}

// This falls from 1 to 0 while the point rests, and is none while it's moving.
pub fn Swing.rest_left(self) -> F64? {
  rested = @seconds - @travel_time()
  if rested < 0.0 { return none }
  if @pace == :by_hand { 1.0 } else { 1.0 - rested / rest }
}

// Where a press would plant the point: at the crossing that's nearest to it, open or not.
pub fn Swing.current(self) -> Crossing? {
  claim if result is some(it) {
    any crossing in @crossings { identical(crossing, it) }
  }

  claim if result is some(it) and (@pace == :by_hand or @rest_left() is not none) {
    it.kind != :refused
  }

  if @age < lift { return none }
  if @pace == :by_hand or @rest_left() is not none { return @target }
  angle = @angle()
  @crossings.min_by(it => min(clockwise(angle, it.angle), clockwise(it.angle, angle)))
}

pub fn Swing.is_waiting(self) -> Bool {
  @pace == :by_hand and @age >= lift and @rest_left() is not none
}

pub fn Swing.advance(edit self, seconds: F64) {
  @age += seconds
  @seconds += seconds * @pace.speed
  if @pace != :by_hand and @seconds >= @travel_time() + rest { @move_on() }
}

// Sets off for the next open crossing.
pub fn Swing.move_on(edit self) {
  @start = @target.angle
  @target = next_open(@crossings, @start) else panic("the target was open a moment ago")
  @seconds = 0.0
}
