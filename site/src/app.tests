import test_tabs { BrowserTab, css, open_blank_tab, open_tab }
import ./testing/playing { open_muted, open_saved, slip, step, wait_for }
import ./testing/reading { findings }
import ./testing/stored { count_presses, saved_journal }
import ./testing/voyages { played }

with test_tabs

test "the README's example runs as shown" {
  tab = open_muted(3)
  tab.click("Begin the survey")
  expect tab.texts(css("dd"))[0] == "32 miles" and tab.is_visible("Light for 7 more steps")
  for run in ["Walked on 2 steps.", "Walked on 1 step."] {
    tab.press("w")
    expect tab.is_visible(run)
    step(tab, "short_cut")
  }

  expect tab.texts(css(".sum")) == ["5 steps × 32 miles + a gap of 15.09 = 175.09 miles"]
  expect findings(tab)[0] == "This lap could have paid £185.81."
}

test "the address chooses the island" {
  tab = open_tab("/?island=7")
  expect tab.is_visible("Chart No. 7 · Isle of Kinken")
  shore = tab.attribute(css(".land"), "points")
  expect open_tab("/?island=7").attribute(css(".land"), "points") == shore
  expect open_tab("/?island=8").attribute(css(".land"), "points") != shore
}

test "an address that names no island is given one" {
  address = each("/", "/?island=0", "/?island=1000", "/?island=skye")
  tab = open_tab(address)
  expect tab.address() != address
  (_, some(number)) = tab.address().cut('=') else panic("the address has no island")
  expect tab.has_text(css("header p"), "Chart No. {number} ·")
}

test "on a phone, the chart and the button are both in sight, and only a whole tap plants the point" {
  set_time_limit(2m)
  tab = open_blank_tab()
  tab.add_touch_screen()
  tab.resize(360, 640)
  tab.set_frame_rate(10)
  tab.visit("/?island=3")
  tab.tap("Begin the survey")
  wait_for(tab, ".rest")
  tab.finger_down(css(".board"), 100.0, 100.0)
  tab.cancel_touch()
  expect tab.is_visible("Light for 7 more steps")
  tab.tap(css(".board"))
  expect tab.is_visible("Light for 6 more steps")
  button = tab.bounding_box("Plant the point")
  expect button.y + button.height < 640.0 and not tab.overflows_horizontally(css("html"))
}

test "random clicks, keys and reloads break nothing" {
  set_time_limit(5m)
  tab = open_muted(3)
  tab.run_random_steps(40)
}

const other_buttons: List<Text> = [
  "Dismiss", "Next crossing", "Walk on", "Steady", "Brisk", "By hand", "Mute", "New island",
  "Make camp",
]

test "Space never plants the point while any other button has the focus" {
  set_time_limit(2m)

  // This leaves a toast on the page, and then slips until Make camp is offered.
  tab = open_saved(played(3, [:hasty]).journal)
  for label in ["Challenge a friend", "Survey it again", "Begin the survey"] { tab.click(label) }
  while not tab.is_visible("Make camp") { slip(tab) }
  tab.press_in("By hand", "enter")
  wait_for(tab, ".current")
  expect tab.count(css("button")) == other_buttons.size + 1
    and count_presses(saved_journal(tab)) == 3

  // Space works Walk on, whose run is of two steps. Then it's dimmed, and is tried with the rest.
  tab.press_in("Walk on", "space")
  expect tab.is_visible("Walked on 2 steps.") and count_presses(saved_journal(tab)) == 5

  for label in other_buttons {
    wait_for(tab, ".current")
    tab.press_in(label, "space")
    expect (label, count_presses(saved_journal(tab))) == (label, 5)
    if label == "New island" { tab.click("Carry on") }
  }

  expect tab.is_visible("Caught by the dark")
}
