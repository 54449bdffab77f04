import test_tabs { BrowserTab, css }
import ../chart/drawing { pair }
import ../island/island { IslandNumber }
import ../rules/lap { Lap }
import ../testing/playing { open_saved, wait_for }
import ../testing/voyages { pressed }

with test_tabs

const past_the_flag = "A slip! That's past the flag."
const the_way_back = "A slip! That's back the way you came."

fn open_after_short_cuts(island: IslandNumber, count: Int) -> (BrowserTab, Lap) {
  voyage = pressed(island, "S".repeat(count))
  tab = open_saved(voyage.journal)
  tab.set_frame_rate(60)
  (tab, voyage.survey.lap)
}

// Presses as the point passes the red cross at this place, and returns what the book says.
fn slip_at(tab: BrowserTab, lap: Lap, place: Int) -> List<Text> {
  wait_for(tab, "[transform^='translate({pair(lap.coast.point_at(place))})'] > .current.refused")
  tab.press("space")
  tab.texts(css(".slip"))
}

test "a slip in the inlet beyond the flag is told from one at the previous stop" {
  set_time_limit(2m)
  (tab, lap) = open_after_short_cuts(30, 6)
  expect tab.is_visible("Light for 3 more steps") and tab.count(css(".crossing.refused")) == 2
  [inlet, previous] = lap.crossings().filter(place => place < lap.pivot())
    else panic("there should be two red crosses")
  expect inlet < lap.stops[1] and (previous - lap.stops[5]).abs() < 100
  expect slip_at(tab, lap, inlet) == [past_the_flag]
  expect slip_at(tab, lap, previous) == [the_way_back]
  expect tab.is_visible("Light for 1 more step") and tab.texts(css("dd"))[2] == "192 miles"
}

test "a slip is past the flag only within half the coast's length" {
  set_time_limit(2m)
  (ahead, reason) = each((37454, past_the_flag), (43741, the_way_back))
  (tab, lap) = open_after_short_cuts(16, 4)
  expect lap.coast.length == 76858
  expect slip_at(tab, lap, lap.pivot() + ahead) == [reason]
}

test "a slip that's short of the flag but beyond the stretch skips too much shore" {
  (tab, lap) = open_after_short_cuts(3, 4)
  expect slip_at(tab, lap, lap.pivot() + 27021) == ["A slip! That skips too much shore."]
  expect tab.texts(css(".legend li:last-child"))
    == ["Refused is behind, or past the flag or the yellow stretch."]
}
