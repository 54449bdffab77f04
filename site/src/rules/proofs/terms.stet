// Why the fitted stretch always leaves a step to take.
part of terms

proof fn stretch_is_enough(coast: Coast, reach: Reach, skip: Int) {
  require can_be_walked(coast, reach.ruler) and skip <= reach.stretch
  require leaves_each_circle(coast, reach.ruler, skip, coast.length)
  claim always_has_a_step(coast, reach)

  prove every pivot in 0..coast.length {
    reach.closes_at(coast, pivot) or has_a_step(coast, reach, pivot)
  } by {
    // Near the end of a lap, the flag itself is the place that's outside the circle.
    prove coast.span(pivot, coast.length) == coast.span(pivot, 0)
    prove every far in pivot..coast.length + 1 {
      if coast.span(pivot, far) >= reach.ruler { crosses_by(coast, reach.ruler, pivot, far) }
    } by {
      circle_is_crossed(coast, reach.ruler, pivot, far)
    }
  }
}

spec fn crosses_by(coast: Coast, ruler: Int, pivot: Int, far: Int) -> Bool {
  any place: Int { pivot < place <= far and coast.span(pivot, place) == ruler }
}

// The shore can't get outside a circle without crossing it.
proof fn circle_is_crossed(coast: Coast, ruler: Int, pivot: Int, far: Int) {
  require has_no_jumps(coast) and ruler > 0 and pivot <= far and coast.span(pivot, far) >= ruler
  claim crosses_by(coast, ruler, pivot, far)
  decreases far - pivot

  span_changes_slowly(coast, pivot, pivot, far)
  if coast.span(pivot, far) > ruler { circle_is_crossed(coast, ruler, pivot, far - 1) }
}
