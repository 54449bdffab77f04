// What the proof of an audit needs along the way.
part of audit

spec fn is_for(prospects: Prospects, workday: Workday) -> Bool {
  identical(prospects.coast, workday.lap.coast)
    and prospects.reach == workday.lap.reach
    and prospects.daylight == workday.daylight
}

proof fn no_press_gains(workday: Workday, press: Int) {
  require is_offered(workday.lap) and 0 <= press < workday.presses()
  claim if cost_of(workday, press) is some(cost) { cost >= 0 }

  spec (lap, steps, light) = (workday.lap, workday.progress[press], workday.daylight - press)
  no_step_beats_the_most(lap, steps, light)
  more_light_never_pays_less(lap.coast.value, lap.reach, lap.stops[steps], light)
}
