import ./shapes { coast_through, inlet, square }

fn lap_around(coast: Coast, ruler: Int, stretch: Int, stops: [Int] = []) -> Lap {
  var lap = Lap(Frozen.of(coast), Reach { ruler, stretch })
  for place in stops {
    expect not lap.is_closed()
    if not lap.is_closed() { expect lap.step_to(place) == :accepted }
  }

  lap
}

test "a lap is its whole steps times the ruler, plus the closing gap" {
  // The dividers go 6 miles along a side, and cut each corner by a triangle of 4, 4.47 and 6 miles.
  var lap = lap_around(square(), 600, 900)
  var lengths = List<Int>()
  while not lap.is_closed() {
    _ = lap.step_to(lap.crossings()[0])
    lengths.push(lap.length())
  }

  expect lap.stops == [0, 600, 1447, 2232, 2832, 3576]
  expect lap.gap == 424
  expect lengths == [600, 1200, 1800, 2400, 3424]
}

test "a step is refused if it goes back, skips too much or isn't one ruler long" {
  var lap = lap_around(inlet(), 300, 1000, [300])
  expect lap.step_to(0) == :behind
  expect lap.step_to(300) == :behind
  expect lap.step_to(1800) == :too_far
  expect lap.step_to(700) == :off_the_ruler
  expect lap.stops == [0, 300]
}

test "a step may skip exactly the allowed stretch, and no more" {
  expect lap_around(inlet(), 300, 1500, [300]).judge(1800) == :accepted
  expect lap_around(inlet(), 300, 1499, [300]).judge(1800) == :too_far
}

test "the first step can't set off the wrong way round" {
  expect lap_around(square(), 600, 900).judge(3400) == :behind
}

test "the flag and the shore beyond it are past the flag, up to exactly half the coast ahead" {
  lap = lap_around(square(), 600, 900, [600, 1447, 2232, 2832])
  expect [0, 832, 833, 2832].map(place => lap.judge(place))
    == [:past_flag, :past_flag, :behind, :behind]
}

test "a lap doesn't close while the flag is near but there's still a lot of shore to go" {
  // The dividers come within two miles of the flag across the inlet.
  coast = coast_through([(0, 0), (0, 600), (200, 600), (200, 0), (900, 0), (900, 900), (-500, 900)])
  lap = lap_around(coast, 200, 300, [200, 400, 600, 800, 1000, 1200, 1400])
  expect coast.span(lap.pivot(), 0) == 200
  expect not lap.is_closed()
}
