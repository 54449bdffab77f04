import test_tabs { BrowserTab, css, open_tab, role, wait }
import ../testing/geometry { corners, distance, length_of, number }
import ../testing/playing {
  break_off_on_island_3, open_muted, set_out, sleep_on_it, slip, step, wait_for, walk_lap,
}
import ../testing/reading { carrying_on, is_walking }

with test_tabs

test "nothing is planted until the survey has begun" {
  tab = open_tab("/?island=3")
  wait_for(tab, ".rest")
  tab.press("space")
  expect tab.texts(css("h2")) == ["Day 1 of 5 Lap 1 of 4"]
  expect tab.texts(css("dd")) == ["32 miles", "270 miles", "0 miles"]
}

test "the yellow stretch is as long as the book says that a step may skip" {
  tab = set_out(3)
  drawn = length_of(corners(tab, ".allowed"))
  expect tab.texts(css("dd"))[1] == "{drawn.to_fixed(0)} miles"
}

test "a step and a slip each use a step's light, but waiting uses none" {
  tab = set_out(3)
  wait(20s)
  expect tab.is_visible("Light for 7 more steps")
  step(tab, "long_way")
  expect tab.is_visible("Light for 6 more steps") and tab.texts(css("dd"))[2] == "32 miles"
  slip(tab)
  expect tab.is_visible("Light for 5 more steps") and tab.texts(css("dd"))[2] == "32 miles"
  expect tab.is_visible("A slip! That's back the way you came.")
}

test "Space presses the button once, though it has the focus" {
  tab = set_out(3)
  expect tab.is_focused("Plant the point")
  step(tab, "long_way")
  wait(1s)
  expect tab.is_visible("Light for 6 more steps")
}

test "holding Enter on the button takes one step" {
  set_time_limit(2m)

  // The sound is left on, so that this runs in a real browser.
  tab = open_tab("/?island=3")
  tab.set_frame_rate(10)
  tab.click("Begin the survey")
  wait_for(tab, ".rest")
  tab.key_down("enter")
  wait(1s)
  tab.key_repeat("enter")
  expect tab.is_visible("Light for 6 more steps")
}

test "the evening's sum is that of the outline, and the next day's ruler is half as long" {
  tab = set_out(3)
  steps = walk_lap(tab, "long_way")
  [last_stop, flag] = corners(tab, ".gap") else panic("the gap should be one line")
  gap = distance(last_stop, flag)
  total = F64(steps * 32) + gap
  expect tab.texts(css(".sum"))
    == ["{steps} steps × 32 miles + a gap of {gap.to_fixed(2)} = {total.to_fixed(2)} miles"]
  expect tab.has_text(
    role(:status),
    "That's £{total.to_fixed(2)} earned. Tomorrow's ruler is 16 miles",
  )

  shore = tab.attribute(css(".land"), "points")
  sleep_on_it(tab)
  expect tab.texts(css("h2")) == ["Day 2 of 5 Lap 2 of 4"] and tab.texts(css("dd"))[0] == "16 miles"
  expect tab.attribute(css(".land"), "points") == shore
}

test "one press too many doesn't skip the evening" {
  tab = set_out(3)
  _ = walk_lap(tab, "short_cut")
  wait(1s)
  tab.press("space")
  expect tab.is_visible("Home before dark")
}

test "a lap that's open at sunset is walked again" {
  tab = set_out(3)
  step(tab, "long_way")
  while is_walking(tab) { slip(tab) }
  expect tab.is_visible("Caught by the dark")
    and tab.has_text(role(:status), "its 32 miles go unpaid")
  wait(2s)
  tab.click("Set out on day 2")
  expect tab.texts(css("h2")) == ["Day 2 of 5 Lap 1 of 4"]
  expect tab.texts(css("dd")) == ["32 miles", "270 miles", "0 miles"]
  expect tab.count(css(".slip")) == 0 and corners(tab, ".steps").size == 1
}

test "the sun and the surveyor each go as far across the sky as they should" {
  tab = set_out(3)
  wait_for(tab, ".rest")
  passed = length_of(corners(tab, ".passed"))
  share = passed / length_of(corners(tab, ".land"))
  tab.press("space")
  slip(tab)
  expect tab.is_visible("{(share * 100.0).floor().to_fixed(0)}% round")
  expect position(tab, ".surveyor").is_near(share, 0.001)
  expect position(tab, ".sun").is_near(2.0 / 7.0, 0.001)
}

// How far something in the sky is from the start of its track to the end, which are at 24 and 316.
fn position(tab: BrowserTab, selector: Str) -> F64 {
  transform = tab.attribute(css(selector), "transform") else panic("{selector} has no transform")
  (number(transform.replace("translate(", "").cut(' ').0) - 24.0) / 292.0
}

test "a surveyor who heeds the advice gets home, and one who can't may make camp" {
  set_time_limit(2m)
  tab = set_out(3)
  expect tab.is_visible("There's light to spare for the long way.")
  for _ in 0..2 { slip(tab) }
  expect tab.has_text(role(:status), "It'll be close.") and not tab.is_visible("Make camp")
  _ = walk_lap(tab, "short_cut")
  expect tab.is_visible("Home on the last ray")
  earned = tab.texts(css(".sum strong"))[0].replace(" miles", "")

  sleep_on_it(tab)
  while not tab.is_visible("Make camp") { slip(tab) }
  tab.press_in("Make camp", "space")
  expect tab.is_visible("Caught by the dark") and tab.count(css(".dividers")) == 0
  expect tab.texts(css(".pay strong")) == ["£{earned}"]
}

test "the legend doesn't promise that the long way always adds miles" {
  tab = open_tab("/?island=3")
  expect tab.texts(css(".legend li > span"))[0]
    == "The long way hugs the shore, often for more miles."
}

test "the note is in sight and clear of the chart, and the button doesn't move when it goes" {
  set_time_limit(2m)
  (width, height) = each((1280, 800), (360, 640))
  break_off_on_island_3()
  tab = open_muted(3)
  tab.resize(width, height)
  (note, button) = (tab.bounding_box(css(".note")), tab.bounding_box("Plant the point"))
  expect note.y + note.height < F64(height) and not note.overlaps(tab.bounding_box(css(".frame")))
  step(tab, "short_cut")
  expect not tab.is_visible(carrying_on) and tab.bounding_box("Plant the point") == button
}
