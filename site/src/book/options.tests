import test_tabs { BrowserTab, css, open_blank_tab, open_tab, wait }
import ../testing/geometry { corners, length_of }
import ../testing/playing { set_out, slip, step, wait_for, walk_lap_by_hand }

with test_tabs

fn is_chosen(tab: BrowserTab, pace: Str) -> Bool { tab.attribute(pace, "aria-pressed") == "true" }

test "by hand, the point waits until it's moved on by the button or the key" {
  tab = set_out(3)
  for _ in 0..2 { step(tab, "long_way") }
  tab.click("By hand")
  wait(10s)
  expect tab.count(css(".current.long_way")) == 1
  tab.click("Next crossing")
  expect tab.count(css(".current.short_cut")) == 1
  tab.press("right")
  expect tab.count(css(".current.long_way")) == 1
  ahead = length_of(corners(tab, ".passed")).to_fixed(0)
  expect tab.texts(css(".buttons [aria-live]")) == ["The long way, {ahead} miles along the shore"]
}

test "the arrow key does nothing while the point swings by itself" {
  tab = set_out(3)
  for _ in 0..2 { step(tab, "long_way") }
  wait_for(tab, ".current.resting.long_way")
  tab.press("right")
  expect tab.count(css(".rest")) == 1 and not tab.is_visible("Next crossing")
}

test "Space plants the point after a click on an option, and works one that was tabbed to" {
  tab = set_out(3)
  tab.click("Brisk")
  step(tab, "long_way")
  expect corners(tab, ".steps").size == 2

  wait_for(tab, ".rest")
  tab.press_in("By hand", "space")
  expect is_chosen(tab, "By hand") and corners(tab, ".steps").size == 2
}

test "Space works Next if it was tabbed to, and plants the point after a click on it" {
  tab = set_out(3)
  for _ in 0..2 { step(tab, "long_way") }
  tab.click("By hand")
  wait_for(tab, ".current.long_way")
  tab.press_in("Next crossing", "space")
  expect corners(tab, ".steps").size == 3 and tab.count(css(".current.short_cut")) == 1

  tab.focus("Plant the point")
  tab.click("Next crossing")
  expect tab.count(css(".current.long_way")) == 1
  tab.press("space")
  expect corners(tab, ".steps").size == 4
}

test "a device that asks for less motion starts by hand, and a choice is remembered" {
  tab = open_blank_tab()
  tab.set_reduced_motion(true)
  tab.visit("/?island=3")
  expect is_chosen(tab, "By hand")
  tab.click("Brisk")
  tab.reload()
  expect is_chosen(tab, "Brisk") and not is_chosen(tab, "By hand")
}

test "muting is remembered, and a lap plays through with the sound on" {
  set_time_limit(5m)
  tab = set_out(3)
  tab.reload()
  expect is_chosen(tab, "Mute")
  tab.click("Mute")
  expect not is_chosen(tab, "Mute")
  tab.click("Begin the survey")
  slip(tab)
  walk_lap_by_hand(tab, "long_way")
  expect tab.is_visible("Home before dark")
}

test "a setting that's chosen in one tab is chosen in another at once" {
  (first, second) = (open_tab("/?island=3"), open_tab("/?island=4"))
  for label in ["By hand", "Mute"] {
    expect not is_chosen(second, label)
    first.click(label)
    expect is_chosen(second, label)
  }
}

test "a click on Next leaves the focus where it was, and any other hands it to the main button" {
  (clicked, focused) =
    each(("Next crossing", "Mute"), ("Walk on", "Plant the point"), ("Brisk", "Plant the point"))
  tab = set_out(3)
  tab.click("By hand")
  tab.focus("Mute")
  tab.click(clicked)
  expect tab.is_focused(focused)
}
