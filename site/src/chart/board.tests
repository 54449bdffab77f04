import math { tau }
import test_tabs { BrowserTab, css, open_blank_tab, wait }
import ../island/island { IslandNumber }
import ../rules/journal { Voyage }
import ../testing/geometry { corners, distance }
import ../testing/playing { restore, set_out, sleep_on_it, slip, step, wait_for, walk_lap_by_hand }
import ../testing/voyages { Style, after_days, begin_day }

with test_tabs

fn steps_drawn(tab: BrowserTab) -> Int { corners(tab, ".steps").size - 1 }

test "a press plants the point at the current crossing, one ruler from the flag" {
  tab = set_out(3)
  wait_for(tab, ".rest")
  shore_passed = corners(tab, ".passed")
  tab.click(css(".board"))
  [flag, stop] = corners(tab, ".steps") else panic("there should be one step")
  expect flag == corners(tab, ".land")[0] and stop == shore_passed.last()
  expect distance(flag, stop).is_near(32.0, 0.01)
}

test "a press at a refused crossing takes no step" {
  tab = set_out(3)
  wait_for(tab, ".current.refused")
  tab.press("space")
  expect steps_drawn(tab) == 0
}

test "a double click, a held key and a right click take no extra steps" {
  tab = set_out(3)
  wait_for(tab, ".rest")
  tab.double_click(css(".board"))
  expect steps_drawn(tab) == 1

  wait_for(tab, ".rest")
  tab.key_down("space")
  wait_for(tab, ".rest")
  tab.key_repeat("space")
  tab.right_click(css(".board"))
  expect steps_drawn(tab) == 2
}

test "a lap closes with a gap back to the flag, and the dividers are put away" {
  tab = set_out(3)
  while tab.count(css(".dividers")) == 1 { step(tab, "short_cut") }
  stops = corners(tab, ".steps")
  expect corners(tab, ".gap") == [stops[stops.size - 1], stops[0]]
}

test "the chart itself warns of a slip and of the failing light" {
  tab = set_out(3)
  expect tab.count(css(".flash, .warning")) == 0
  for _ in 0..2 { slip(tab) }
  expect tab.texts(css(".flash, .warning"))
    == ["The sun is gaining. Take the short cuts.", "Slipped!"]
  step(tab, "short_cut")
  expect tab.count(css(".flash")) == 0
  slip(tab)
  expect tab.texts(css(".warning")) == ["Too late to get home."]
}

test "from the second lap, an inset shows the steps on the whole island" {
  tab = set_out(3)
  expect tab.count(css(".inset")) == 0
  walk_lap_by_hand(tab, "short_cut")
  sleep_on_it(tab)
  tab.click("Steady")
  step(tab, "short_cut")
  expect corners(tab, ".inset polyline") == corners(tab, ".lap-2 .steps")
}

test "the dividers stand on the last stop and on the crossing where they rest" {
  tab = set_out(3)
  step(tab, "long_way")
  wait_for(tab, ".rest")
  shore = corners(tab, ".passed")
  feet = [1, 2].map(leg => corners(tab, ".shadow polygon:nth-child({leg})")[0])
  expect feet[0] == corners(tab, ".steps")[1]
  expect distance(feet[1], shore[shore.size - 1]) < 0.01
}

test "the view keeps the whole of the dividers' circle in the middle of the frame" {
  set_time_limit(5m)
  tab = open_blank_tab()
  tab.set_reduced_motion(true)
  tab.resize(900, 500)
  tab.visit("/?island=3")
  tab.press("space")
  walk_lap_by_hand(tab, "short_cut")
  sleep_on_it(tab)
  wait(200ms)
  (frame, circle) = (tab.bounding_box(css(".board")), tab.bounding_box(css(".sweep")))
  expect (circle.y + circle.height / 2.0).is_near(frame.y + frame.height / 2.0, 5.0)
  expect frame.x < circle.x and circle.x + circle.width < frame.x + frame.width
}

// A later lap has too many places to keep a whole voyage for each.
type EarlyLap = Int where 1 <= it <= 2

// One way to each place where a player can stand on this lap.
fn every_stand(island: IslandNumber, lap_number: EarlyLap) -> List<Voyage> {
  var dawn = after_days(island, List.filled(lap_number - 1, Style.hasty))
  begin_day(edit dawn)
  var stands: List<Voyage> = [dawn], reached = Set<Int>(), tried = 0
  while tried < stands.size {
    for place in stands[tried].survey.lap.open_crossings() {
      var next = stands[tried]
      _ = next.make(:plant(place))
      if next.survey.stage() != :walking or reached.has(place) { continue }
      reached.add(place)
      stands.push(next)
    }

    tried += 1
  }

  stands
}

fn open_by_hand(island: IslandNumber) -> BrowserTab {
  tab = open_blank_tab()
  tab.set_reduced_motion(true)
  tab.set_frame_rate(10)
  tab.visit("/?island={island}")
  tab
}

// A pointer can't hover on something that's covered, or out of the frame. Two marks may be in
// almost the same spot, so each is tried in its turn as the current one.
fn expect_open_crossings_in_sight(tab: BrowserTab, voyage: Voyage) {
  wait_for(tab, ".current")
  for _ in voyage.survey.lap.open_crossings() {
    tab.hover(css(".current"))
    tab.press("right")
  }
}

test "on a phone, the inset doesn't hide a crossing in the southwest" {
  set_time_limit(2m)
  voyage = every_stand(998, 2).first_where(it => it.survey.lap.pivot() == 67433)
    else panic("no player can stand there")
  tab = open_by_hand(998)
  tab.resize(390, 800)
  restore(tab, voyage.journal)
  expect tab.bounding_box(css(".crossing.long_way")).overlaps(tab.bounding_box(css(".inset")))
  expect_open_crossings_in_sight(tab, voyage)
}

// How far the outermost open crossing is from the middle of the view, in some direction.
fn reach_toward(lap: Lap, angle: F64) -> Int {
  (focus, way) = (camera_over(lap).focus, Point.polar(1.0, angle))
  offsets = lap.open_crossings().map(place => lap.coast.point_at(place) - focus)
  offsets.map(it => (it.x * way.x + it.y * way.y).to_int_clamped()).max() else 0
}

// The view leans most on the first two laps.
test "nothing hides the open crossings that come nearest to each edge and corner of the frame" {
  set_time_limit(5m)
  stands = every_stand(998, each(1, 2))
  tab = open_by_hand(998)
  for eighth in 0..8 {
    var voyage = copy stands.max_by(it => reach_toward(it.survey.lap, tau * F64(eighth) / 8.0))
      else panic("there's nowhere to stand")

    // These slips bring up a warning.
    while voyage.survey.outlook() == :ample { _ = voyage.make(:plant(0)) }
    restore(tab, voyage.journal)
    expect tab.count(css(".warning")) == 1
    for (width, height) in [(320, 568), (667, 375), (1200, 800)] {
      tab.resize(width, height)
      expect_open_crossings_in_sight(tab, voyage)
    }
  }
}
