// What the book and the chart say of the light, on laps where it's a near thing.
import test_tabs { BrowserTab, css }
import ../testing/playing { set_out, sleep_on_it, step_by_hand, walk_lap_by_hand }

with test_tabs

data Advice { book: Text, chart: List<Text> }

const ample = Advice { book: "There's light to spare for the long way.", chart: [] }

const tight = Advice {
  book: "It'll be close. Take the short cuts.",
  chart: ["The sun is gaining. Take the short cuts."],
}

const another_way = Advice {
  book: "The short cuts won't get you home, but another way will. Make camp",
  chart: ["The short cuts won't do. Find another way."],
}

const too_late = Advice {
  book: "No way gets you home before dark. Make camp",
  chart: ["Too late to get home."],
}

// The steps of light that the page shows, and its advice.
fn reading(tab: BrowserTab) -> (Int, Advice) {
  caption = tab.texts(css("figcaption span"))[0]
  light = caption.words().list()[2].to_int() else panic("{caption} has no number")
  (light, Advice { book: tab.texts(css(".remark"))[0], chart: tab.texts(css(".warning")) })
}

// Begins the second lap, and takes some steps that leave no choice.
fn second_lap(island: Int, forced_steps: Int) -> BrowserTab {
  tab = set_out(island)
  walk_lap_by_hand(tab, "short_cut")
  sleep_on_it(tab)
  for _ in 0..forced_steps { step_by_hand(tab, "only_way") }
  tab
}

test "there's no light to spare for a long way that costs more than is spare" {
  tab = second_lap(122, 3)
  expect reading(tab) == (14, tight)
  step_by_hand(tab, "short_cut")
  expect reading(tab) == (13, ample)
  walk_lap_by_hand(tab, "short_cut")
  expect tab.texts(css(".sum")) == ["15 steps × 16 miles + a gap of 2.53 = 242.53 miles"]
}

test "there's light to spare for a long way that gets home on the last ray" {
  tab = second_lap(27, 0)
  expect reading(tab) == (15, ample)
  step_by_hand(tab, "long_way")
  expect reading(tab) == (14, tight)
  walk_lap_by_hand(tab, "short_cut")
  expect tab.is_visible("Home on the last ray")
  expect tab.texts(css(".sum")) == ["15 steps × 16 miles + a gap of 4.64 = 244.64 miles"]
}

test "it's too late once the quickest way home takes one step more than the light" {
  tab = second_lap(122, 3)
  step_by_hand(tab, "long_way")
  expect reading(tab) == (13, too_late)
  tab.click("Make camp")
  expect tab.is_visible("Caught by the dark")
}

// Walks to a place on island 738 where the long way gets home sooner than the short cut.
fn past_the_short_cuts() -> BrowserTab {
  tab = second_lap(738, 4)
  expect reading(tab) == (11, tight)
  step_by_hand(tab, "long_way")
  expect reading(tab) == (10, another_way)
  step_by_hand(tab, "only_way")
  expect reading(tab) == (9, another_way)
  tab
}

test "it isn't too late while another way gets home, and a reload says the same" {
  tab = past_the_short_cuts()
  tab.reload()
  expect reading(tab) == (9, another_way)
  step_by_hand(tab, "long_way")
  expect reading(tab) == (8, tight)
  walk_lap_by_hand(tab, "short_cut")
  expect tab.texts(css(".sum")) == ["14 steps × 16 miles + a gap of 11.28 = 235.28 miles"]
}

test "it's too late from the step that gives up the last way home" {
  tab = past_the_short_cuts()
  for _ in 0..5 { step_by_hand(tab, "short_cut") }
  expect reading(tab) == (4, another_way)
  step_by_hand(tab, "short_cut")
  expect reading(tab) == (3, too_late)
}

test "a surveyor who won't look for another way may make camp" {
  tab = past_the_short_cuts()
  tab.click("Make camp")
  expect tab.is_visible("Caught by the dark")
}
