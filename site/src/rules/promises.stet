// What a player can count on from the book's advice. These are worded by what the survey does at
// the next press, and not by how the advice is worked out. Only the prover reads this file.
import ./outlook {
  has_way_home, more_light_never_hurts, no_light_is_needed_at_home, way_home_starts_with_a_step,
}
import ./survey { Survey }

fn after_press(take survey: Survey, place: Int) -> Survey {
  _ = survey.plant(place)
  survey
}

// Nobody is told to give up a lap that could be saved. After "too late", no open crossing or slip
// closes the lap, or brings better advice.
pub proof fn too_late_is_final(survey: Survey, place: Int) {
  require survey.stage() == :walking and survey.outlook() == :too_late
  require survey.lap.open_crossings().has(place) or survey.lap.judge(place) != :accepted
  claim if after_press(survey, place) returns after {
    after.stage() != :home and if after.outlook() returns advice { advice == :too_late }
  }

  spec (coast, reach, light) = (survey.coast.value, survey.lap.reach, survey.light_left())
  more_light_never_hurts(coast, reach, survey.lap.pivot(), light - 1, light)
  way_home_starts_with_a_step(coast, reach, survey.lap.pivot(), light)
  no_light_is_needed_at_home(coast, reach, place, light - 1)
}

// Nobody is kept walking for nothing. After any other advice, some open crossing closes the lap, or
// leaves light for another step and isn't too late.
pub proof fn hope_is_real(survey: Survey) {
  require survey.stage() == :walking and survey.outlook() != :too_late
  claim any place in survey.lap.open_crossings() {
    if after_press(survey, place) returns after {
      after.stage() == :home
        or after.stage() == :walking and if after.outlook() returns advice { advice != :too_late }
    }
  }

  spec (coast, reach, light) = (survey.coast.value, survey.lap.reach, survey.light_left())
  way_home_starts_with_a_step(coast, reach, survey.lap.pivot(), light)
  prove every place in survey.lap.open_crossings() {
    if has_way_home(coast, reach, place, light - 1) and after_press(survey, place) returns after {
      after.stage() == :home
        or after.stage() == :walking and if after.outlook() returns advice { advice != :too_late }
    }
  } by {
    no_light_is_needed_at_home(coast, reach, place, light - 1)
  }
}

// Nobody who does as the book says is caught by the dark, or told that the short cuts won't do.
pub proof fn the_book_gets_you_home(survey: Survey, place: Int) {
  require survey.stage() == :walking
  require survey.outlook() == :ample and survey.lap.open_crossings().has(place)
    or survey.outlook() == :tight and survey.lap.open_crossings().max() == place
  claim if after_press(survey, place) returns after {
    after.stage() == :home
      or after.stage() == :walking
        and if after.outlook() returns advice { advice is :ample | :tight }
  }
}
