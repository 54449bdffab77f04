import random
import ../rules/lap { Reach }
import ../rules/shapes { coast_through, inlet, square }
import ../rules/survey { lap_count, ruler_after }
import ../rules/terms { Terms }
import ../testing/voyages { played_out, unplayed }

expect coast_of(7) == coast_of(7) and coast_of(7) != coast_of(8)

// There are few enough islands to try every one.
fn every_island() -> List<IslandNumber> {
  List.filled_by(island_count, i => IslandNumber.of(i + 1) else panic("no such island"))
}

test "every island fits its chart and can be surveyed in time, but not by pure greed" {
  set_time_limit(10m)
  for number in every_island() {
    dawn = unplayed(number)
    coast = dawn.survey.coast
    expect coast.corners.all(corner => max(corner.x.abs(), corner.y.abs()) <= radius + 0.01)
    expect area(coast.corners) > 0.0

    hasty = played_out(dawn, :hasty).survey
    expect hasty.day == 4 and hasty.charted.size == 4
    expect hasty.charted[3].length() > hasty.charted[0].length()
    expect played_out(dawn, :greedy).survey.charted.size < 4
  }
}

test "wherever the point is planted, there's a crossing within the allowed stretch" {
  for number in [IslandNumber(1), 500, 999] {
    coast = Frozen.of(coast_of(number))
    for laps in 0..lap_count {
      reach = Terms(coast, ruler_after(laps)).reach
      for place in 0..coast.length by 7 {
        expect coast.first_crossing(place, reach.ruler, place, place + reach.stretch + 1)
          is not none
        expect reach.closes_at(coast.value, place)
          or not reach.open_crossings(coast.value, place).is_empty()
      }
    }
  }
}

// The places that some run of open crossings leads to, where the lap is open and no crossing is.
fn dead_ends(coast: Coast, reach: Reach) -> List<Int> {
  var is_reached = List.filled(coast.length, false), found = List<Int>()
  is_reached[0] = true
  for place in 0..coast.length {
    if not is_reached[place] or reach.closes_at(coast, place) { continue }
    open = reach.open_crossings(coast, place)
    if open.is_empty() { found.push(place) }
    for next in open { is_reached[next] = true }
  }

  found
}

// With too short a stretch, the dividers get round the square's sides but not its first corner.
expect dead_ends(square(), Reach { ruler: 600, stretch: 700 }) == [600]

// Unlike the proof of this, it assumes nothing about rounding.
test "some crossing is open at every place that a player can reach, on every lap of every island" {
  set_time_limit(15m)
  for number in every_island() {
    coast = Frozen.of(coast_of(number))
    for laps in 0..lap_count {
      reach = Terms(coast, ruler_after(laps)).reach
      expect (number, laps, dead_ends(coast.value, reach)) == (number, laps, [])
    }
  }
}

data Side { number: Int, from: Point, to: Point }

fn Side.west(self) -> F64 { min(@from.x, @to.x) }

fn Side.east(self) -> F64 { max(@from.x, @to.x) }

// Its sign says which side of this line the point is on.
fn Side.turn_to(self, point: Point) -> F64 {
  (@to.x - @from.x) * (point.y - @from.y) - (@to.y - @from.y) * (point.x - @from.x)
}

fn Side.reaches_line_of(self, other: Side) -> Bool {
  max(@from.y, @to.y) >= min(other.from.y, other.to.y)
    and other.turn_to(@from) * other.turn_to(@to) <= 0.0
}

// Whether any two sides cross or touch, apart from neighbors. The side back to the flag counts too.
fn meets_itself(corners: [Point]) -> Bool {
  count = corners.size
  var sides =
    List.filled_by(count, i => Side { number: i, from: corners[i], to: corners[(i + 1) % count] })
  sides.sort_with((a, b) => a.west() < b.west())
  for i, side in sides {
    for other in sides[i + 1..] {
      if other.west() > side.east() { break }
      apart = (side.number - other.number).abs()
      if apart == 1 or apart == count - 1 { continue }
      if side.reaches_line_of(other) and other.reaches_line_of(side) { return true }
    }
  }

  false
}

test "the check finds a crossing on any side, and a touch" {
  var bow: List<(Int, Int)> = [(0, 0), (90, 90), (90, 0), (0, 90)]
  for _ in 0..4 {
    expect meets_itself(coast_through(bow).corners)
    bow = bow[1..] + bow[..1]
  }

  expect meets_itself(coast_through([(0, 0), (90, 0), (90, 90), (40, 0), (0, 90)]).corners)
  expect not meets_itself(inlet().corners)
}

test "no island's shore crosses or touches itself" {
  set_time_limit(10m)
  expect every_island().filter(number => meets_itself(coast_of(number).corners)) == []
}

// Goes round one unit at a time, with none of the coast's tables, and counts the places that
// `point_at` puts somewhere else, or more than one unit from the place before.
fn misplaced(coast: Coast) -> Int {
  var count = 0, place = 0, walked = 0.0, previous = coast.point_at(-1)
  for i, corner in coast.corners {
    next = coast.corners[(i + 1) % coast.corners.size]
    side = corner.distance_to(next)

    // The last side is stretched, to make the whole length a whole number.
    is_last = i == coast.corners.size - 1
    length = if is_last { (walked + side).ceil() - walked } else { side }
    while F64(place) < walked + length {
      point = coast.point_at(place)
      is_right = point.distance_to(corner.toward(next, (F64(place) - walked) / length)) < 1e-9
        and point.distance_to(previous) < 1.0 + 1e-9
      if not is_right { count += 1 }
      (place, previous) = (place + 1, point)
    }

    walked += side
  }

  count + (coast.length - place).abs()
}

test "every place on every island is where a walk along the shore finds it" {
  set_time_limit(10m)
  expect every_island().filter(number => misplaced(coast_of(number)) > 0) == []
}

// The crossings that are found by trying every place, with each one's near neighbors left out.
fn crossings_among(spans: [Int], pivot: Int, ruler: Int) -> List<Int> {
  var found = List<Int>(), last: Int? = none
  for ahead, span in spans {
    if span != ruler or (last is some(earlier) and 3 * (ahead - earlier) <= ruler) { continue }
    found.push((pivot + ahead) % spans.size)
    last = ahead
  }

  found
}

// This is the condition `has_no_jumps`, on which the proofs about crossings rest.
test "from a place on every island, no span jumps and no crossing is missed" {
  set_time_limit(10m)
  var rng = random.new(1)
  for number in every_island() {
    coast = coast_of(number)
    pivot = rng.below(coast.length)
    spans = List.filled_by(coast.length, ahead => coast.span(pivot, pivot + ahead))
    expect spans[0] == 0
    for ahead, span in spans {
      expect (span - spans[(ahead + 1) % spans.size]).abs() <= 1
      expect span == coast.span(pivot + ahead, pivot)
    }

    for laps in 0..lap_count {
      ruler = ruler_after(laps)
      expect coast.crossings(pivot, ruler) == crossings_among(spans, pivot, ruler)
    }
  }
}
