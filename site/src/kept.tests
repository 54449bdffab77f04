import test_tabs { BrowserTab, css, open_tab }
import ./playing { set_out, slip, step }

with test_tabs

const carrying_on = "Carrying on where you left off."

// The day and lap, the miles measured, and the light that's left.
fn progress(tab: BrowserTab) -> List<Text> {
  tab.texts(css(".today h2"))
    + tab.texts(css("dl div:last-child dd"))
    + tab.texts(css(".today figcaption span:first-child"))
}

fn on_day_one(miles: Int, light: Int) -> List<Text> {
  ["Day 1 of 5 Lap 1 of 4", "{miles} miles", "Light for {light} more steps"]
}

fn break_off_on_island_3() {
  tab = set_out(3)
  for _ in 0..2 { step(tab, "long_way") }
  slip(tab)
  tab.close()
}

fn expect_island_3_taken_up(tab: BrowserTab) {
  expect tab.address() == "/?island=3" and progress(tab) == on_day_one(64, 4)
  expect tab.is_visible("28% round") and tab.is_visible(carrying_on)
}

test "a survey is there in a new tab after its own has closed" {
  break_off_on_island_3()
  expect_island_3_taken_up(open_tab("/?island=3"))
}
