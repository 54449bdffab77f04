// One walk of the dividers around the island: which steps are accepted, and how long it comes to.
import ./coast { Coast, are_apart, has_no_jumps, searches_agree, stands_for }

// `stretch` is the most shore that one step may pass over.
pub data Reach { ruler: Int, stretch: Int } where ruler > 0 and stretch > 0

// The crossings where a step from `pivot` is accepted.
pub fn Reach.open_crossings(self, coast: Coast, pivot: Int) -> List<Int> {
  coast.crossings_before(pivot, @ruler, min(pivot + @stretch + 1, coast.length))
}

// Whether a step to `place` closes the lap. No step leads to 0, where a lap begins.
pub fn Reach.closes_at(self, coast: Coast, place: Int) -> Bool {
  place > 0 and coast.length - place <= @stretch and coast.span(place, 0) <= @ruler
}

// Whether a lap closes at `place`, and the crossings that are open from there if it doesn't. The
// claims of the advice and of the audit are built on this.
//
// It never returns none. But finding the crossings isn't proved never to panic, and to a proof,
// this is none if that does.
pub fn look_around(coast: Coast, reach: Reach, place: Int) -> (Bool, List<Int>)? {
  if reach.closes_at(coast, place) {
    (true, [])
  } else {
    (false, reach.open_crossings(coast, place))
  }
}

// What comes of a press. Each but the first is a slip.
pub type Judgment = accepted | behind | past_flag | too_far | off_the_ruler

pub type Lap {
  pub readonly coast: Frozen<Coast>,
  pub readonly reach: Reach,
  // Each place where a point has been planted, beginning with the flag.
  pub readonly stops: List<Int>,
  // The straight line from the last stop back to the flag, once the lap has closed.
  pub readonly gap: Int?,
}
  claim @stops.first() == 0
  // Nobody is paid twice for the same shore, by turning back or by going on past the flag.
  claim every i in 1..@stops.size { @stops[i - 1] < @stops[i] }
  claim every stop in @stops { 0 <= stop < @coast.length }
  // Every step is one ruler long, and passes over no more than the allowed stretch.
  claim every i in 1..@stops.size { @coast.span(@stops[i - 1], @stops[i]) == @reach.ruler }
  claim every i in 1..@stops.size { @stops[i] - @stops[i - 1] <= @reach.stretch }
  // The closing gap is the true distance home, and is held to the same limits as a step.
  claim if @gap is some(gap) {
    gap == @coast.span(@stops[@stops.size - 1], 0)
      and 0 <= gap <= @reach.ruler
      and @coast.length - @stops[@stops.size - 1] <= @reach.stretch
  }
  // A lap is never left open once the flag is in reach.
  claim @is_closed() == @reach.closes_at(@coast.value, @stops[@stops.size - 1])
  claim every i in 1..@stops.size { not @reach.closes_at(@coast.value, @stops[i - 1]) }

pub fn Lap.new(take coast: Frozen<Coast>, reach: Reach) -> Lap {
  Lap { coast, reach, stops: [0], gap: none }
}

// The place where the fixed point stands.
pub fn Lap.pivot(self) -> Int { @stops[@stops.size - 1] }

pub fn Lap.steps(self) -> Int { @stops.size - 1 }

pub fn Lap.is_closed(self) -> Bool { @gap is not none }

// A lap that's still open has no gap to add.
pub fn Lap.length(self) -> Int {
  claim result == (@stops.size - 1) * @reach.ruler + (@gap else 0)

  // Nobody is paid for more or less than the outline that they drew.
  claim if @is_closed() {
    result == outline_length(self, @steps()) + @coast.span(@pivot(), 0)
  }

  proof each_side_is_a_ruler(self, @steps())
  @steps() * @reach.ruler + (@gap else 0)
}

pub fn Lap.crossings(self) -> List<Int> { @coast.crossings(@pivot(), @reach.ruler) }

pub fn Lap.open_crossings(self) -> List<Int> {
  claim every place in result { @judge(place) == :accepted }
  claim are_apart(result, @reach.ruler)

  // None is missed. Any step that would be accepted is to one of these, or to just after one.
  claim if has_no_jumps(@coast.value) {
    every place: Int {
      if @judge(place) == :accepted { stands_for(result, @reach.ruler, place) }
    }
  }

  @reach.open_crossings(@coast.value, @pivot())
}

// Of all the crossings on the circle, the open ones are just those where a step is accepted.
pub proof fn open_ones_are_on_the_circle(lap: Lap) {
  require has_no_jumps(lap.coast.value)
  claim if lap.crossings() returns all and lap.open_crossings() returns open {
    every place: Int {
      open.has(place) == (all.has(place) and lap.judge(place) == :accepted)
    }
  }

  spec (coast, pivot, ruler) = (lap.coast.value, lap.pivot(), lap.reach.ruler)
  spec end = min(pivot + lap.reach.stretch + 1, coast.length)
  if coast.crossings_before(pivot, ruler, pivot + coast.length) returns ahead
      and lap.open_crossings() returns open {
    searches_agree(coast, pivot, ruler, end, ahead, open)
    prove every place in ahead {
      place % coast.length == if place < coast.length { place } else { place - coast.length }
    }
  }
}

pub fn Lap.judge(self, place: Int) -> Judgment {
  claim (result == :accepted)
    == (@pivot() < place < @coast.length
      and place - @pivot() <= @reach.stretch
      and @coast.span(@pivot(), place) == @reach.ruler)

  // The reason for a slip is true. A place is behind only if going back is the shorter way there.
  claim if result == :behind and 0 <= place < @coast.length {
    2 * (@pivot() - place).floor_mod(@coast.length) < @coast.length
  }

  claim if result == :too_far { @pivot() + @reach.stretch < place < @coast.length }
  claim if result == :off_the_ruler { @coast.span(@pivot(), place) != @reach.ruler }

  // It's past the flag if going on gets there, by way of the flag, within half the coast.
  spec onward = (place - @pivot()).floor_mod(@coast.length)
  claim (result == :past_flag)
    == (0 <= place < @coast.length
      and @pivot() + onward >= @coast.length
      and 2 * onward <= @coast.length)

  if place < 0 or place >= @coast.length { return :behind }
  if place <= @pivot() {
    // Late in a lap, the shore where it began is just ahead again.
    return if @coast.length - @pivot() + place <= @coast.length / 2 { :past_flag } else { :behind }
  }

  if @coast.span(@pivot(), place) != @reach.ruler { return :off_the_ruler }
  ahead = place - @pivot()
  if ahead <= @reach.stretch { return :accepted }

  // Early in a lap, the shore just behind the flag is also most of a lap ahead.
  if ahead > @coast.length / 2 { :behind } else { :too_far }
}

// Moves the dividers to `place` if that's accepted. The lap closes once the flag is in reach.
pub fn Lap.step_to(edit self, place: Int) -> Judgment {
  proved require not @is_closed()
  claim result == (old self).judge(place)
  claim if result == :accepted { @stops == old @stops + [place] } else { identical(self, old self) }
  claim identical(@coast, old @coast) and @reach == old @reach
  claim if result == :accepted {
    @is_closed()
      == (@coast.span(place, 0) <= @reach.ruler and @coast.length - place <= @reach.stretch)
  }

  judgment = @judge(place)
  if judgment != :accepted { return judgment }

  @stops.push(place)
  if @reach.closes_at(@coast.value, place) { @gap = @coast.span(place, 0) }
  judgment
}

// The first `count` sides of a lap's outline, each measured on the chart.
spec fn outline_length(lap: Lap, count: Int) -> Int {
  if count <= 0 or count >= lap.stops.size { return 0 }
  outline_length(lap, count - 1) + lap.coast.span(lap.stops[count - 1], lap.stops[count])
}

proof fn each_side_is_a_ruler(lap: Lap, count: Int) {
  require 0 <= count < lap.stops.size
  claim outline_length(lap, count) == count * lap.reach.ruler

  if count > 0 { each_side_is_a_ruler(lap, count - 1) }
}
