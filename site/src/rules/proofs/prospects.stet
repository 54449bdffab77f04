// Lemmas about the most that a way home can come to.
part of prospects

proof fn most_is_greatest(coast: Coast, reach: Reach, crossings: [Int], light: Int) {
  claim every next in crossings {
    if true_most(coast, reach, next, light - 1) is some(rest) {
      most_by_one_of(coast, reach, crossings, light) is some(most) and reach.ruler + rest <= most
    }
  }

  claim if most_by_one_of(coast, reach, crossings, light) is some(most) {
    any next in crossings {
      true_most(coast, reach, next, light - 1) == most - reach.ruler
    }
  }

  if crossings.size > 0 {
    most_is_greatest(coast, reach, crossings[..crossings.size - 1], light)
  }
}

pub proof fn no_step_beats_the_most(lap: Lap, steps: Int, light: Int) {
  require is_offered(lap) and 0 <= steps < lap.steps()
  claim if could_come_to(lap, steps + 1, light - 1) is some(after) {
    could_come_to(lap, steps, light) is some(before) and after <= before
  }

  if look_around(lap.coast.value, lap.reach, lap.stops[steps]) is some((_, open)) {
    most_is_greatest(lap.coast.value, lap.reach, open, light)
  }
}

pub proof fn more_light_never_pays_less(coast: Coast, reach: Reach, from: Int, light: Int) {
  claim if true_most(coast, reach, from, light - 1) is some(less) {
    true_most(coast, reach, from, light) is some(more) and less <= more
  }

  decreases max(light, 0)

  if light > 0 and look_around(coast, reach, from) is some((_, open)) {
    most_is_greatest(coast, reach, open, light)
    prove every next in open {
      if true_most(coast, reach, next, light - 2) is some(less) {
        true_most(coast, reach, next, light - 1) is some(more) and less <= more
      }
    } by {
      more_light_never_pays_less(coast, reach, next, light - 1)
    }
  }
}

// From each of a lap's stops, the way that it went on is among those that are counted.
pub proof fn every_way_is_counted(lap: Lap, steps: Int, light: Int) {
  require lap.is_closed() and is_offered(lap) and 0 <= steps <= lap.steps()
  require lap.steps() - steps <= light
  claim could_come_to(lap, steps, light) is some(most) and lap.length() <= most
  decreases lap.steps() - steps

  if steps < lap.steps() {
    every_way_is_counted(lap, steps + 1, light - 1)
    no_step_beats_the_most(lap, steps, light)
  }
}
