import ../island/island { IslandNumber }
import ./shapes { inlet, wide_square }
import ./survey { lap_count, ruler_after }
import ./terms { Terms }

fn on_island(number: IslandNumber, laps: Int) -> Prospects {
  coast = Frozen.of(island.coast_of(number))
  terms = Terms(coast, ruler_after(laps))
  Prospects(coast, terms.reach, Size(terms.daylight))
}

test "a way home may close on the last of the light, and no later" {
  var prospects = Prospects(Frozen.of(wide_square()), Reach { ruler: 3200, stretch: 16000 }, 13)
  expect prospects.most_from(0, 10) is none and prospects.better_crossing(0, 10) is none
  expect prospects.most_from(0, 11) == 38400 and prospects.most_from(0, 13) == 38400
  expect prospects.most_from(35200, 0) == 3200
}

test "the auditors' routes round island 3" {
  routes = List.filled_by(lap_count, laps => {
    var prospects = on_island(3, laps)
    prospects.route()
  })

  expect routes.map(lap => (lap.length(), lap.steps()))
    == [(18581, 5), (27190, 16), (36800, 45), (46322, 115)]
}

// Every lap that can be closed from here in so many steps, each walked out in full.
fn every_way(lap: Lap, light: Int) -> List<Lap> {
  if lap.is_closed() { return [lap] }
  if light == 0 { return [] }
  lap.open_crossings().flat_map(place => {
    var onward = lap
    expect onward.step_to(place) == :accepted
    every_way(onward, light - 1)
  })
}

fn compare_with_every_way(take prospects: Prospects) {
  ways = every_way(Lap(prospects.coast, prospects.reach), prospects.daylight)
  for light in 0..=prospects.daylight {
    expect prospects.most_from(0, light)
      == ways.filter(way => way.steps() <= light).map(way => way.length()).max()
  }

  // Of the longest ways, it's the one that's nearest along the shore where they first part.
  expect ways.map(way => (-way.length(), way.stops)).min()?.1 == prospects.route().stops
}

test "the most and the route agree with walking every way round" (number: IslandNumber) {
  set_time_limit(2m)
  compare_with_every_way(on_island(number, each(0, 1)))
}

// On straight sides, many ways come to the very same length.
test "they agree where ways tie, too" {
  reach = Reach { ruler: each(250, 300, 400, 500), stretch: 2000 }
  compare_with_every_way(Prospects(Frozen.of(inlet()), reach, 20))
}
