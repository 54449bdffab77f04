import ./shapes { coast_through, inlet, square }

test "a greedy walk goes into an inlet that a hasty one steps across" {
  lap = Lap(Frozen.of(inlet()), Reach { ruler: 300, stretch: 1500 })
  expect Habit.greedy.finish(lap).stops[..4] == [0, 300, 600, 900]
  expect Habit.hasty.finish(lap).stops[..3] == [0, 300, 1800]
}

test "a smooth coast gets the least stretch, and light for two slips" {
  // Four steps to a side would make 16, but the last is the closing gap.
  expect Terms(Frozen.of(square()), 250)
    == Terms { reach: Reach { ruler: 250, stretch: 1300 }, daylight: 17 }
}

test "the stretch grows to clear a tangle of shore that fits inside the ruler" {
  var corners: List<(Int, Int)> = [(0, 0)]
  for tooth in 0..10 {
    corners.extend([(1000 + tooth * 10, 0), (1005 + tooth * 10, 150)])
  }

  corners.extend([(1100, 0), (2000, 0), (2000, 2000), (0, 2000)])
  coast = Frozen.of(coast_through(corners))
  reach = Terms(coast, 200).reach
  expect reach.stretch > 3000
  for place in 0..coast.length {
    expect coast.first_crossing(place, 200, place, place + reach.stretch + 1) is not none
  }
}
