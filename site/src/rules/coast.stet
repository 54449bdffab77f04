// The shore of an island, and where a swinging ruler crosses it.
//
// Every distance is a whole number of hundredths of a mile, so that the rules compare and add them
// exactly. A place on the shore is named by how far along it is from the starting flag.
import ./point { Point }

part proofs/coast

pub const mile = 100

// A closed line through `corners`. Nothing changes a Coast once it has been made.
pub type Coast {
  pub readonly corners: List<Point>,
  // How far along the shore each corner is.
  places: List<F64>,
  // For each place, the corner that its side starts from. The search for a way home looks up so
  // many places that finding each in `places` would make the page pause.
  sides: List<Int>,
  pub readonly length: Int,
}
  claim @length > 0 and @places.size == @corners.size and @sides.size == @length
  // Each corner is farther along than the one before it by the length of the side between them.
  claim @places.first() == 0.0
  claim every i in 1..@places.size { identical(@places[i], end_of_side(@corners, @places, i - 1)) }
  // The table gives each place the side that it lies on.
  claim every place, side in @sides { is_on_side(@corners, @places, place, side) }

// How far along the shore a side ends.
spec fn end_of_side(corners: [Point], places: [F64], side: Int) -> F64 {
  require 0 <= side < places.size <= corners.size

  places[side] + corners[side].distance_to(corners[(side + 1) % corners.size])
}

spec fn is_on_side(corners: [Point], places: [F64], place: Int, side: Int) -> Bool {
  0 <= side < places.size <= corners.size
    and places[side] <= F64(place) < end_of_side(corners, places, side)
}

pub fn Coast.new(take corners: List<Point>) -> Coast {
  require corners.size >= 3
  claim identical(result.corners, old corners)

  // The length isn't short of the last side's end, so no place is left out.
  claim not (F64(result.length)
    < end_of_side(result.corners, result.places, result.corners.size - 1))

  var places = List<F64>(), sides = List<Int>(), walked = 0.0
  for i, corner in corners {
    invariant if i == 0 { walked == 0.0 } else { places.first() == 0.0 }
    invariant places.size == i and not (F64(sides.size) < walked)
    invariant if i > 0 { identical(walked, end_of_side(corners, places, i - 1)) }
    invariant every place, side in sides { is_on_side(corners, places, place, side) }

    places.push(walked)
    walked += corner.distance_to(corners[(i + 1) % corners.size])
    while F64(sides.size) < walked {
      invariant not (F64(sides.size) < places[i])
      invariant every place, side in sides { is_on_side(corners, places, place, side) }

      sides.push(i)
    }
  }

  if sides.is_empty() { panic("a shore needs some length") }

  // This rounds up, so that going one unit along the shore never moves a point by more than one.
  length = sides.size
  Coast { corners, places, sides, length }
}

// A place past the end of the shore is on the next time round.
pub fn Coast.point_at(self, place: Int) -> Point {
  claim never panics

  along = place.floor_mod(@length)
  side = @sides[along]
  (start, end) = (@places[side], @places.get(side + 1) else F64(@length))
  share = (F64(along) - start) / (end - start)
  @corners[side].toward(@corners[(side + 1) % @corners.size], share)
}

// A place is drawn on the side that it lies on, whatever the table that finds it.
pub proof fn places_are_on_the_shore(coast: Coast, place: Int) {
  spec along = place.floor_mod(coast.length)
  claim any side in 0..coast.corners.size {
    is_on_side(coast.corners, coast.places, along, side)
      and identical(coast.point_at(place), point_on_side(coast, along, side))
  }

  prove is_on_side(coast.corners, coast.places, along, coast.sides[along])
}

// A place is the same share of the way between two corners on the chart as it is along the shore.
spec fn point_on_side(coast: Coast, place: Int, side: Int) -> Point {
  require 0 <= side < coast.corners.size

  is_last = side == coast.corners.size - 1
  start = coast.places[side]
  end = if is_last { F64(coast.length) } else { coast.places[side + 1] }
  next = coast.corners[if is_last { 0 } else { side + 1 }]
  coast.corners[side].toward(next, (F64(place) - start) / (end - start))
}

// The distance between two places as the crow flies.
pub fn Coast.span(self, from: Int, to: Int) -> Int {
  claim never panics
  claim result >= 0
  claim result == @point_at(from).distance_to(@point_at(to)).round().to_int_clamped(low: 0)

  @span_from(@point_at(from), to)
}

fn Coast.span_from(self, from: Point, to: Int) -> Int {
  from.distance_to(@point_at(to)).round().to_int_clamped(low: 0)
}

// Going some way along the shore changes a span by no more than that. Exact geometry would always
// keep to this, but a proof can't rule out that rounding makes a span jump by two. So the claims
// that no crossing is missed have it as their condition, and the islands are tested for it.
pub spec fn has_no_jumps(coast: Coast) -> Bool {
  opaque

  every from: Int {
    every to: Int {
      coast.span(from, from) == 0
        and coast.span(from, to) == coast.span(to, from)
        and every other: Int {
          coast.span(from, other) <= coast.span(from, to) + (other - to).abs()
        }
    }
  }
}

// The first place in `start..end` that's exactly one ruler from `pivot`.
pub fn Coast.first_crossing(self, pivot: Int, ruler: Int, start: Int, end: Int) -> Int? {
  claim if result is some(place) { start <= place < end and @span(pivot, place) == ruler }
  claim if has_no_jumps(self) {
    every passed in start..(result else end) { @span(pivot, passed) != ruler }
  }

  center = @point_at(pivot)
  var place = start
  while place < end {
    invariant if has_no_jumps(self) {
      every passed in start..min(place, end) { @span(pivot, passed) != ruler }
    }

    // The shore can't reach the circle in less than its distance from it, so that much is skipped.
    miss = (@span_from(center, place) - ruler).abs()
    if miss == 0 { return place }
    prove every passed in place..min(place + miss, end) {
      if has_no_jumps(self) { @span(pivot, passed) != ruler }
    } by {
      span_changes_slowly(self, pivot, place, passed)
    }

    place += miss
  }

  none
}

// Where a ruler that swings around `pivot` crosses the shore, in the order that a walker would meet
// them. Crossings that are too close together to aim at count as one.
pub fn Coast.crossings(self, pivot: Int, ruler: Int) -> List<Int> {
  @crossings_before(pivot, ruler, pivot + @length).map(place => place % @length)
}

// Those that the walker would meet before reaching `end`.
pub fn Coast.crossings_before(self, pivot: Int, ruler: Int, end: Int) -> List<Int> {
  claim if ruler > 0 {
    every place in result { pivot < place < end and @span(pivot, place) == ruler }
  }

  claim if ruler > 0 { are_apart(result, ruler) }
  claim if ruler > 0 and has_no_jumps(self) { misses_none(self, pivot, ruler, end, result) }

  var found = List<Int>(), start = pivot + ruler
  while @first_crossing(pivot, ruler, start, end) is some(place) {
    invariant if ruler > 0 {
      are_apart(found, ruler) and every earlier in found { earlier + ruler / 3 < start }
    }

    invariant if ruler > 0 and has_no_jumps(self) {
      misses_none(self, pivot, ruler, min(start, end), found)
    }

    found.push(place)
    start = place + ruler / 3 + 1
  }

  found
}

// They're in order, and more than a third of a ruler apart along the shore.
pub spec fn are_apart(crossings: [Int], ruler: Int) -> Bool {
  every later in 0..crossings.size {
    every earlier in 0..later { crossings[earlier] + ruler / 3 < crossings[later] }
  }
}

// Each place before `end` that's one ruler from the pivot is one of these, or is just after one.
pub spec fn misses_none(coast: Coast, pivot: Int, ruler: Int, end: Int, crossings: [Int]) -> Bool {
  every place in pivot..end {
    if coast.span(pivot, place) == ruler { stands_for(crossings, ruler, place) }
  }
}

pub spec fn stands_for(crossings: [Int], ruler: Int, place: Int) -> Bool {
  any crossing in crossings { crossing <= place <= crossing + ruler / 3 }
}

// The line of the shore from one place to a later one.
pub fn Coast.between(self, from: Int, to: Int) -> List<Point> {
  require 0 <= from <= to <= @length

  first = @places.partition_point(place => place <= F64(from))
  end = @places.partition_point(place => place < F64(to))
  [@point_at(from)] + @corners[first..max(first, end)] + [@point_at(to)]
}
