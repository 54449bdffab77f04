import random
import test_tabs { BoundingBox, BrowserTab, css, open_blank_tab, wait }
import ./testing/playing { at_first_choice, open_muted, open_saved, set_out, wait_for }
import ./testing/reading { is_finished, is_walking, on_day_one, opening_page, progress, shown }
import ./testing/stored { count_presses, saved_journal }
import ./testing/voyages { pressed }

with test_tabs

fn three_steps_into_lap_2(pace: Str) -> BrowserTab {
  tab = open_saved(pressed(3, "SSSSS/SSS").journal)
  tab.click(pace)
  wait_for(tab, ".current.resting")
  expect progress(tab)[1..] == ["48 miles", "Light for 13 more steps"]
  tab
}

test "an unhurried double click on the chart is one step, and no slip" {
  set_time_limit(2m)
  tab = three_steps_into_lap_2(each("Steady", "Brisk", "By hand"))
  tab.click(css(".board"))
  wait(each(220ms, 350ms))
  tab.click(css(".board"))
  expect progress(tab)[1..] == ["64 miles", "Light for 12 more steps"]
  expect tab.count(css(".slip, .flash")) == 0
}

test "two clicks that are farther apart, or two quick presses of a key, are two steps" {
  tab = three_steps_into_lap_2("By hand")
  if each(true, false) {
    tab.click(css(".board"))
    wait(600ms)
    tab.click(css(".board"))
  } else {
    tab.press("space")
    wait(300ms)
    tab.press("space")
  }

  expect progress(tab)[1..] == ["80 miles", "Light for 11 more steps"]
}

// Where the middle of `box` is, from the top left corner of `target`.
fn middle_within(tab: BrowserTab, target: Str, box: BoundingBox) -> (F64, F64) {
  outer = tab.bounding_box(target)
  (box.x + box.width / 2.0 - outer.x, box.y + box.height / 2.0 - outer.y)
}

test "a double click on Carry on takes no step on the chart behind it" {
  set_time_limit(2m)
  tab = at_first_choice()
  wait(1s)
  tab.click("New island")
  wait(1s)
  (x, y) = middle_within(tab, css(".board"), tab.bounding_box("Carry on"))
  tab.click("Carry on")
  wait(250ms)
  tab.point_at(css(".board"), x, y)
  tab.pointer_down()
  tab.pointer_up()
  expect tab.count(css("dialog")) == 0 and progress(tab) == on_day_one(64, 5)
}

test "on a phone, a double tap on Begin the survey doesn't walk on" {
  set_time_limit(2m)
  tab = open_blank_tab()
  tab.add_touch_screen()
  tab.resize(390, 844)
  tab.set_frame_rate(20)
  tab.visit("/?island=10")
  tab.tap("By hand")
  tab.tap("Begin the survey")
  wait(250ms)
  tab.tap("Walk on")
  expect progress(tab) == on_day_one(0, 8)
  wait(1s)
  tab.tap("Walk on")
  expect tab.is_visible("Home before dark") and tab.texts(css(".sum strong")) == ["206.07 miles"]
}

type Hand = mouse | finger | keyboard

fn work(tab: BrowserTab, target: Str, hand: Hand) {
  match hand {
    :mouse => tab.click(target)
    :finger => tab.tap(target)
    :keyboard => if target == css(".board") {
      tab.press_in(css("#main-button"), "space")
    } else {
      tab.press_in(target, "enter")
    }
  }
}

// The chart, and each button in the book that isn't dimmed, so that a new one is tried too.
fn targets(tab: BrowserTab) -> List<Text> {
  buttons = ".field-book button:not([aria-disabled=true])"
  [css(".board")] + tab.texts(css(buttons)).map(text => css(buttons, text: text))
}

// Whether a press there is for a move, and the page is ready for one.
fn is_for_a_move(tab: BrowserTab, target: Str) -> Bool {
  if shown(tab) == opening_page or target.contains("Next") { return false }
  if not is_walking(tab) {
    return tab.attribute(css("#main-button"), "aria-disabled") != "true"
  }

  target.contains("Walk on") or target.contains("Make camp") or tab.count(css(".current")) == 1
}

test "whatever is pressed, a move is made unless it's by a click within 0.4 s of one that counted" {
  set_time_limit(5m)
  (seed, pace) = each((1, "By hand"), (2, "By hand"), (3, "Steady"), (4, "Brisk"))
  var rng = random.new(seed), since_click = 1s
  tab = open_muted(3)
  tab.click(pace)
  for _ in 0..80 {
    if is_finished(tab) {
      wait(2s)
      tab.click("Survey it again")
    }

    pause = [0ms, 100ms, 220ms, 350ms, 390ms, 410ms, 600ms][rng.below(7)]
    wait(pause)
    since_click += pause
    (hand, before) = (Hand.all[rng.below(3)], saved_journal(tab))
    var counted = true
    if count_presses(before) > 0 and rng.below(8) == 0 {
      tab.press_in("New island", "enter")
      work(tab, ["Carry on", "Carry on", "Abandon it"][rng.below(3)], hand)
    } else {
      choices = targets(tab)
      target = choices[rng.below(choices.size)]
      moves = is_for_a_move(tab, target) and (hand == :keyboard or since_click >= 400ms)
      counted = moves or shown(tab) == opening_page
      work(tab, target, hand)
      has_moved = saved_journal(tab) != before
      expect (target, hand, since_click, has_moved) == (target, hand, since_click, moves)
      expect shown(tab) != opening_page
    }

    if counted and hand != :keyboard { since_click = 0s }
  }
}

test "Next works at once after a click that has made a move, and starts no wait of its own" {
  tab = set_out(3)
  tab.click("By hand")
  wait(1s)
  tab.click("Walk on")
  wait(250ms)
  expect tab.count(css(".current.long_way")) == 1
  tab.click("Next crossing")
  expect tab.count(css(".current.short_cut")) == 1
  wait(200ms)
  tab.click("Plant the point")
  expect progress(tab) == on_day_one(96, 4)
}

test "Make camp waits too, and a click that's ignored doesn't make the wait longer" {
  tab = open_saved(pressed(3, "xxx").journal)
  wait_for(tab, ".rest")
  tab.click("Plant the point")
  wait(300ms)
  tab.click("Make camp")
  expect progress(tab) == on_day_one(32, 3)
  wait(150ms)
  tab.click("Make camp")
  expect tab.is_visible("Caught by the dark")
}

test "beginning a survey isn't a move, so it doesn't wait after the click that closed a dialog" {
  tab = open_saved(pressed(3, "SS").journal)
  for label in ["New island", "Abandon it", "Begin the survey"] { tab.click(label) }
  expect is_walking(tab)
}
