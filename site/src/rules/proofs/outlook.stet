// Lemmas about ways home, from which promises.stet is proved.
part of outlook

pub proof fn more_light_never_hurts(coast: Coast, reach: Reach, from: Int, less: Int, more: Int) {
  require less <= more
  claim if has_way_home(coast, reach, from, less) { has_way_home(coast, reach, from, more) }
  decreases max(less + 1, 0)

  if less >= 0 and look_around(coast, reach, from) is some((_, open)) {
    prove every next in open {
      if has_way_home(coast, reach, next, less - 1) { has_way_home(coast, reach, next, more - 1) }
    } by {
      more_light_never_hurts(coast, reach, next, less - 1, more - 1)
    }
  }
}

pub proof fn way_home_starts_with_a_step(coast: Coast, reach: Reach, from: Int, light: Int) {
  require not reach.closes_at(coast, from)
  claim if reach.open_crossings(coast, from) returns open {
    has_way_home(coast, reach, from, light)
      == any next in open { has_way_home(coast, reach, next, light - 1) }
  }
}

pub proof fn no_light_is_needed_at_home(coast: Coast, reach: Reach, place: Int, light: Int) {
  claim if reach.closes_at(coast, place) {
    has_way_home(coast, reach, place, light) == (light >= 0)
  } else {
    not has_way_home(coast, reach, place, 0)
  }
}
