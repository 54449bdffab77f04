import test_tabs { BoundingBox, BrowserTab, css, open_blank_tab, wait }
import ./playing { on_day_one, open_saved, progress, set_out, wait_for }
import ./voyages { pressed }

with test_tabs

fn three_steps_into_lap_2(pace: Str) -> BrowserTab {
  tab = open_saved(pressed(3, "SSSSS/SSS").journal)
  tab.click(pace)
  wait_for(tab, ".current.resting")
  expect progress(tab)[1..] == ["48 miles", "Light for 13 more steps"]
  tab
}

test "an unhurried double click on the chart is one step, and no slip" {
  set_time_limit(2m)
  tab = three_steps_into_lap_2(each("Steady", "Brisk", "By hand"))
  tab.click(css(".board"))
  wait(each(220ms, 350ms))
  tab.click(css(".board"))
  expect progress(tab)[1..] == ["64 miles", "Light for 12 more steps"]
  expect tab.count(css(".slip, .flash")) == 0
}

test "two clicks that are farther apart, or two quick presses of a key, are two steps" {
  tab = three_steps_into_lap_2("By hand")
  if each(true, false) {
    tab.click(css(".board"))
    wait(600ms)
    tab.click(css(".board"))
  } else {
    tab.press("space")
    wait(300ms)
    tab.press("space")
  }

  expect progress(tab)[1..] == ["80 miles", "Light for 11 more steps"]
}

// Where the middle of `box` is, from the top left corner of `target`.
fn middle_within(tab: BrowserTab, target: Str, box: BoundingBox) -> (F64, F64) {
  outer = tab.bounding_box(target)
  (box.x + box.width / 2.0 - outer.x, box.y + box.height / 2.0 - outer.y)
}

test "a double click on Carry on takes no step on the chart behind it" {
  set_time_limit(2m)
  tab = set_out(3)
  tab.press("w")
  wait(1s)
  tab.click("New island")
  wait(1s)
  (x, y) = middle_within(tab, css(".board"), tab.bounding_box("Carry on"))
  tab.click("Carry on")
  wait(250ms)
  tab.point_at(css(".board"), x, y)
  tab.pointer_down()
  tab.pointer_up()
  expect tab.count(css("dialog")) == 0 and progress(tab) == on_day_one(64, 5)
}

test "on a phone, a double tap on Begin the survey doesn't walk on" {
  set_time_limit(2m)
  tab = open_blank_tab()
  tab.add_touch_screen()
  tab.resize(390, 844)
  tab.set_frame_rate(20)
  tab.visit("/?island=10")
  tab.tap("By hand")
  tab.tap("Begin the survey")
  wait(250ms)
  tab.tap("Walk on")
  expect progress(tab) == on_day_one(0, 8)
  wait(1s)
  tab.tap("Walk on")
  expect tab.is_visible("Home before dark") and tab.texts(css(".sum strong")) == ["206.07 miles"]
}
