import ../rules/survey { Survey, lap_count, ruler_after }
import ../rules/terms { Habit, Terms }

expect coast_of(7) == coast_of(7) and coast_of(7) != coast_of(8)

fn play(coast: Coast, habit: Habit) -> Survey {
  var survey = Survey(coast)
  while not survey.is_over() {
    survey.begin_next_day()
    _ = survey.plant(habit.choice(survey.lap) else panic("the dividers are stranded"))
  }

  survey
}

// There are few enough islands to try every one.
test "every island fits its chart and can be surveyed in time, but not by pure greed" {
  set_time_limit(10m)
  for count in 1..=island_count {
    coast = coast_of(IslandNumber.of(count) else panic("no such island"))
    expect coast.corners.all(corner => max(corner.x.abs(), corner.y.abs()) <= radius + 0.01)
    expect area(coast.corners) > 0.0

    hasty = play(coast, :hasty)
    expect hasty.day == 4 and hasty.charted.size == 4
    expect hasty.charted[3].length() > hasty.charted[0].length()
    expect play(coast, :greedy).charted.size < 4
  }
}

test "wherever the point is planted, there's a crossing within the allowed stretch" {
  for number in [IslandNumber(1), 500, 999] {
    coast = Frozen.of(coast_of(number))
    for laps in 0..lap_count {
      reach = Terms(coast, ruler_after(laps)).reach
      for place in 0..coast.length by 7 {
        expect coast.first_crossing(place, reach.ruler, place, place + reach.stretch + 1)
          is not none
      }
    }
  }
}

fn is_left_of(point: Point, from: Point, to: Point) -> Bool {
  (to.x - from.x) * (point.y - from.y) < (to.y - from.y) * (point.x - from.x)
}

test "a shore doesn't cross itself" {
  corners = coast_of(1).corners
  for later in 0..corners.size - 1 {
    for earlier in 0..later - 1 {
      (a, b, c, d) = (corners[earlier], corners[earlier + 1], corners[later], corners[later + 1])
      if a.distance_to(c) > 200.0 { continue }
      expect is_left_of(a, c, d) == is_left_of(b, c, d)
        or is_left_of(c, a, b) == is_left_of(d, a, b)
    }
  }
}
