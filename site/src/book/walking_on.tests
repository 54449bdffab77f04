import test_tabs { BrowserTab, css, open_blank_tab, open_tab, role, wait }
import ../testing/geometry { corners }
import ../testing/playing {
  at_first_choice, hurry_on, open_muted, open_saved, set_out, sleep_on_it, slip, step, wait_for,
}
import ../testing/reading { can_walk_on, findings, is_walking, on_day_one, progress }
import ../testing/stored { kept_key, saved_journal }
import ../testing/voyages { pressed }

with test_tabs

const to_spare = "There's light to spare for the long way."

fn remark(tab: BrowserTab) -> Text { tab.texts(css(".remark"))[0] }

fn is_at_first_choice(tab: BrowserTab) -> Bool {
  progress(tab) == on_day_one(64, 5) and tab.is_visible("28% round")
}

fn expect_w_does_nothing(tab: BrowserTab) {
  lines = ".field-book :is(h2, figcaption, dd, .remark, .note)"
  before = (tab.texts(css(lines)), saved_journal(tab))
  tab.press("w")
  expect (tab.texts(css(lines)), saved_journal(tab)) == before
}

test "W walks on to the next choice at once, at every pace, and does nothing there" {
  tab = set_out(3)
  tab.click(each("Steady", "Brisk", "By hand"))
  expect can_walk_on(tab) and remark(tab) == to_spare
  tab.press("w")
  expect remark(tab) == "Walked on 2 steps. {to_spare}" and is_at_first_choice(tab)
  expect not can_walk_on(tab)
  wait_for(tab, ".current.resting.long_way")
  expect_w_does_nothing(tab)
}

test "a lap with runs in it has its usual pay and audit" {
  tab = at_first_choice()
  step(tab, "short_cut")
  expect remark(tab) == to_spare
  tab.click("Walk on")
  expect remark(tab) == "Walked on 1 step. {to_spare}"
  step(tab, "short_cut")
  expect tab.texts(css(".sum")) == ["5 steps × 32 miles + a gap of 15.09 = 175.09 miles"]
  expect tab.texts(css(".pay strong")) == ["£175.09"]
  expect findings(tab)
    == ["This lap could have paid £185.81.", "Step 5 cost £10.72. The long way was better."]
}

test "a click doesn't slip while the point is at a red cross, and leaves Space planting it" {
  tab = set_out(3)
  tab.click("Brisk")
  slip(tab)
  wait_for(tab, ".current.refused")
  tab.focus(each("Plant the point", "Walk on", "Mute"))
  expect tab.count(css(".slip, .flash")) == 2
  tab.click("Walk on")
  expect remark(tab) == "Walked on 2 steps. It'll be close. Take the short cuts."
  expect tab.is_visible("Light for 4 more steps") and tab.count(css(".slip, .flash")) == 0
  step(tab, "short_cut")
  expect tab.is_visible("Light for 3 more steps") and progress(tab)[1] == "96 miles"
}

test "a run that closes the lap brings the usual evening, which W doesn't end" {
  tab = set_out(10)
  tab.press("w")
  expect tab.is_visible("Home before dark") and not tab.is_visible(role(:button, "Walk on"))
  expect tab.texts(css(".sum")) == ["6 steps × 32 miles + a gap of 14.07 = 206.07 miles"]
  expect findings(tab).has("Not a penny missed.")
  tab.press("space")
  expect tab.is_visible("Home before dark")
  expect_w_does_nothing(tab)
  wait(5s)
  expect_w_does_nothing(tab)
  tab.press("space")
  expect tab.texts(css("h2")) == ["Day 2 of 5 Lap 2 of 4"] and tab.count(css(".walked-on")) == 0
}

test "a run that the light won't last for ends at sunset" {
  tab = open_saved(pressed(10, "xxx").journal)
  tab.press("w")
  expect tab.is_visible("Caught by the dark")
  expect tab.has_text(css("section"), "its 160 miles go unpaid")
  expect_w_does_nothing(tab)
}

test "W doesn't begin the survey, or choose at the flag" {
  tab = open_muted(1)
  expect_w_does_nothing(tab)
  expect tab.is_visible("Begin the survey") and not tab.is_visible(role(:button, "Walk on"))
  tab.press("space")
  expect not can_walk_on(tab)
  expect_w_does_nothing(tab)
  expect tab.is_visible("Light for 7 more steps")
}

test "W does nothing on the opening page, though there's only one way on from the flag" {
  expect_w_does_nothing(open_muted(3))
}

test "a run is saved and kept, but the book's word of it isn't" {
  tab = at_first_choice()
  tab.click("Brisk")
  expect remark(tab) == "Walked on 2 steps. {to_spare}"
  tab.reload()
  expect remark(tab) == to_spare and is_at_first_choice(tab)
  tab.close()

  next = open_tab("/?island=3")
  expect remark(next) == to_spare and is_at_first_choice(next)
  expect_w_does_nothing(next)
  expect next.is_visible("Carrying on where you left off.")
}

test "the book's word of a run doesn't outlast a slip, or follow to another island" {
  tab = at_first_choice()
  if each(true, false) {
    slip(tab)
  } else {
    for label in ["New island", "Abandon it", "Begin the survey"] { tab.click(label) }
  }

  expect is_walking(tab) and not remark(tab).contains("Walked on")
}

test "a whole survey takes 75 presses, and a run can finish it" {
  set_time_limit(5m)
  tab = set_out(3)
  tab.click("By hand")
  tab.set_frame_rate(10)
  var presses = List<Int>()
  for lap in 1..=4 {
    if lap > 1 { sleep_on_it(tab) }
    var count = 0
    while is_walking(tab) {
      if (lap, count) == (4, 3) { expect tab.is_visible("Walked on 19 steps.") }
      if (lap, count) == (4, 33) { expect progress(tab)[1] == "{(101 - 9) * 4} miles" }
      hurry_on(tab)
      count += 1
    }

    presses.push(count)
  }

  wait(2s)
  expect presses == [4, 12, 25, 34] and tab.is_visible("Honest to a fault")
  expect [1, 2, 3, 4].map(lap => corners(tab, ".lap-{lap} .steps").size - 1) == [5, 13, 38, 101]
  expect tab.texts(css(".pay strong")) == ["£1,108.16"]
  expect_w_does_nothing(tab)
  expect tab.stored(:local, kept_key(3)) is none
  tab.click("Survey it again")
  expect tab.has_text(css(".field-book"), "£1,108.16")
}

test "W does nothing in a dialog, wherever the focus is" {
  set_time_limit(2m)
  tab = open_saved(pressed(3, "x").journal)
  tab.click("New island")
  before = saved_journal(tab)
  tab.press("w")
  tab.click(css("dialog h2"))
  tab.press("w")

  // This is on the backdrop.
  tab.point_at(css("dialog"), -50.0, -50.0)
  tab.pointer_down()
  tab.press("w")
  expect saved_journal(tab) == before and tab.is_visible("Abandon it")
  tab.pointer_up()
  if tab.is_visible("Carry on") { tab.click("Carry on") }
  tab.press("w")
  expect tab.is_visible("Walked on 2 steps.")
}

test "a click on the dimmed button does nothing, and it has stayed in its place" {
  set_time_limit(2m)

  // The sound is left on, so that a run's is played too.
  tab = open_tab("/?island=3")
  tab.set_frame_rate(10)
  tab.click("Begin the survey")
  place = tab.bounding_box("Walk on")
  wait(1s)
  tab.click("Walk on")
  expect tab.bounding_box("Walk on") == place
  wait(1s)
  wait_for(tab, ".current")
  tab.point_at("Walk on", 10.0, 10.0)
  tab.pointer_down()
  tab.pointer_up()
  expect remark(tab) == "Walked on 2 steps. {to_spare}" and is_at_first_choice(tab)
  step(tab, "short_cut")
  expect tab.is_visible("Light for 4 more steps")
}

test "the three buttons are in sight, and clear of the chart and of each other" {
  set_time_limit(5m)
  tab = open_blank_tab()
  if each(true, false) { tab.add_touch_screen() }
  tab.set_reduced_motion(true)
  tab.set_frame_rate(10)
  tab.visit("/?island=3")
  tab.press("space")
  for (width, height) in [
    (320, 568), (360, 640), (390, 844), (568, 320), (667, 375), (844, 390), (800, 601), (1280, 720),
  ] {
    tab.resize(width, height)
    (frame, book) = (tab.bounding_box(css(".frame")), tab.bounding_box(css(".book")))
    buttons = ["Next crossing", "Walk on", "Plant the point"].map(label => tab.bounding_box(label))
    for i, button in buttons {
      expect book.x <= button.x and button.x + button.width <= min(book.x + book.width, F64(width))
      expect button.y + button.height <= min(book.y + book.height, F64(height))
      expect button.width >= 44.0 and not button.overlaps(frame)
      expect buttons[..i].all(other => not other.overlaps(button))
    }
  }
}

test "the legend tells of walking on" {
  expect open_tab("/?island=3").texts(css(".legend li > span"))[3]
    == "The only way on leaves you no choice. Walk on takes a run of them."
}
