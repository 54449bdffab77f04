import ./lap { Reach }
import ./shapes { inlet, square }

// The dividers stand at the mouth of the inlet, and have come from the west. Their circle grazes
// the west shore, and first rounds to one ruler at 5183, just short of the flag.
fn at_the_inlet(stretch: Int, pace: Pace = :steady) -> Swing {
  var lap = Lap(Frozen.of(inlet()), Reach { ruler: 300, stretch })
  _ = lap.step_to(300)
  Swing.of(lap, pace) else panic("no crossing is open")
}

// The places that `observe` gives over some seconds, without the repeats.
fn watch(take swing: Swing, seconds: Int, observe: fn(Swing) -> Crossing?) -> List<Int> {
  var places = List<Int>(), previous: Int? = none
  for _ in 0..seconds * 100 {
    swing.advance(0.01)
    place = observe(swing)?.place
    if place is some(found) and place != previous { places.push(found) }
    previous = place
  }

  places
}

fn resting_place(swing: Swing) -> Crossing? {
  if swing.rest_left() is none { none } else { swing.current() }
}

test "the nearest open crossing is the long way, and the farthest is the short cut" {
  expect at_the_inlet(1500).crossings.map(it => (it.place, it.kind))
    == [(600, :long_way), (1476, :middle_way), (1800, :short_cut), (5183, :refused)]
  expect at_the_inlet(400).crossings.map(it => it.kind) == [:only_way, :refused, :refused, :refused]
}

test "the point rests at each open crossing in clockwise order, and comes round again" {
  expect watch(at_the_inlet(1500), 5, resting_place)[..4] == [1800, 1476, 600, 1800]
  expect watch(at_the_inlet(400), 6, resting_place) == [600, 600, 600]
}

test "a refused crossing is current while the point passes it" {
  expect watch(at_the_inlet(400), 1, swing => swing.current()) == [5183, 1800, 1476, 600]
}

test "nothing is current until the point has lifted from the last stop" {
  var swing = at_the_inlet(1500)
  expect swing.angle().abs() == pi
  swing.advance(0.1)
  expect swing.current() is none
  swing.advance(0.1)
  expect swing.current() is not none
}

test "a resting point is on its crossing" {
  var swing = at_the_inlet(1500)
  swing.advance(1.0)
  tip = swing.pivot + Point.polar(300.0, swing.angle())
  expect tip.distance_to(Point { x: 600.0 }) < 0.01
}

expect Swing.of(Lap(Frozen.of(square()), Reach { ruler: 1500, stretch: 4000 }), :steady) is none

test "by hand, the point waits to be moved on, and a refused crossing is never current" {
  var swing = at_the_inlet(1500, pace: :by_hand)
  expect watch(swing, 9, it => it.current()) == [1800]
  swing.advance(9.0)
  expect swing.is_waiting()
  swing.move_on()
  expect swing.current()?.place == 1476 and not swing.is_waiting()
}
