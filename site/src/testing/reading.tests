// Reads what the field book says.
import test_tabs { BrowserTab, css, wait }

pub const carrying_on = "Carrying on where you left off."

// The day and lap, the miles measured, and the light that's left.
pub fn progress(tab: BrowserTab) -> List<Text> {
  tab.texts(css(".today h2"))
    + tab.texts(css("dl div:last-child dd"))
    + tab.texts(css(".today figcaption span:first-child"))
}

pub fn on_day_one(miles: Int, light: Int) -> List<Text> {
  ["Day 1 of 5 Lap 1 of 4", "{miles} miles", "Light for {light} more steps"]
}

// All that the book says of a survey: its laps, day, place, light and pay.
pub type Shown = List<Text>

pub fn shown(tab: BrowserTab) -> Shown {
  tab.texts(css(".field-book :is(h2, figcaption, dd, .sum, .ledger td, .pay)"))
}

pub const opening_page: Shown = ["How long is this coast?"]

pub fn is_finished(tab: BrowserTab) -> Bool { tab.is_visible("Survey it again") }

pub fn is_walking(tab: BrowserTab) -> Bool { tab.count(css(".today")) == 1 }

pub fn can_walk_on(tab: BrowserTab) -> Bool { tab.attribute("Walk on", "aria-disabled") != "true" }

// Each line of the audit that the book shows, once the auditors have had time for every lap.
pub fn findings(tab: BrowserTab) -> List<Text> {
  wait(100ms)
  tab.texts(css(".findings :is(p, li)"))
}
