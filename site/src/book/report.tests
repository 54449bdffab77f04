import test_tabs { BrowserTab, css, open_tab, wait }
import ../rules/journal { Journal }
import ../testing/playing {
  hurry_through, open_saved, restore, set_out, sleep_on_it, slip, wait_for, walk_lap_by_hand,
}
import ../testing/reading { is_walking }
import ../testing/voyages { before_last_move, faultless, played }

with test_tabs

test "one click too many on the button doesn't wipe the finished chart" {
  set_time_limit(2m)
  tab = open_saved(before_last_move(played(3, [:by_the_book])))
  tab.resize(1280, 800)
  wait_for(tab, ".current.resting:is(.long_way, .only_way)")
  tab.point_at("Plant the point", 60.0, 15.0)
  for _ in 0..2 {
    tab.pointer_down()
    tab.pointer_up()
    wait(500ms)
  }

  expect tab.texts(css(".key strong")) == ["185.26"]
}

// Any button could come up under the pointer, in some window.
test "just after a day ends, no button on the page takes its result away" {
  set_time_limit(2m)
  journal = each(
    before_last_move(played(3, [:hasty])),
    before_last_move(played(3, [:hasty, :hasty, :hasty, :hasty])),
    Journal { island: 3 },
  )
  tab = open_saved(journal)
  if not is_walking(tab) { tab.click("Begin the survey") }
  walk_lap_by_hand(tab, "short_cut")
  ledger = tab.texts(css(".ledger td"))
  expect not ledger.is_empty()
  for label in tab.texts(css("main button")).filter(text => not text.is_blank()) {
    tab.click(css("button", text: label))
    expect (label, tab.texts(css(".ledger td"))) == (label, ledger)
  }
}

test "a survey that ran out of days isn't said to beat the short cuts, which pay more" {
  tab = open_saved(played(3, [:hasty, :hasty, :hasty, :hasty]).journal)
  expect tab.texts(css(".pay strong")) == ["£1,108.16"]
  restore(tab, played(3, [:by_the_book, :by_the_book, :by_the_book, :hasty]).journal)
  expect tab.texts(css(".pay strong")) == ["£1,206.25"]
  expect tab.is_visible("That's £98.09 more than the short cuts would have paid.")
  restore(tab, played(3, [:by_the_book, :by_the_book, :by_the_book]).journal)
  expect tab.texts(css(".pay strong")) == ["£800.80"]
  expect not tab.has_text(css(".field-book"), "more than the short cuts")
}

test "a coast that shrank on one lap is only said to have grown on average" {
  tab = open_saved(played(138, [:hasty, :hasty, :hasty, :hasty]).journal)
  expect tab.texts(css(".key strong")) == ["206.97", "205.98", "230.78", "310.50"]
  expect tab.has_text(css(".moral"), "yet on average it grew about 14% each time")
}

test "a lap that's over twice as long as the one before gives no fractal dimension" {
  tab = open_saved(played(104, [:hasty, :by_the_book]).journal)
  expect tab.texts(css(".key strong")) == ["121.92", "246.96"]
  expect tab.texts(css(".moral")) == []
}

fn expect_verdict(journal: Journal, pay: Str, title: Str, most: Str) {
  tab = open_saved(journal)
  wait(100ms)
  expect tab.texts(css(".pay strong")) == [pay] and tab.texts(css("h2")) == [title]
  expect tab.is_visible("This island could have paid {most}.")
}

test "the verdict goes by the way from the short cuts' pay to what the island could have paid" {
  set_time_limit(2m)
  hasty = played(1, [:hasty, :hasty, :hasty, :hasty])
  expect_verdict(hasty.journal, "£1,049.77", "Honest to a fault", "£1,370.37")
  by_the_book = played(3, [:by_the_book, :by_the_book, :by_the_book, :by_the_book])
  expect_verdict(by_the_book.journal, "£1,262.25", "Master of the long way", "£1,288.93")
  expect_verdict(faultless(3).journal, "£1,288.93", "Terror of the Treasury", "£1,288.93")
}

test "there's no verdict or sum until every lap is audited, but the buttons don't wait" {
  tab = open_saved(faultless(3).journal)
  wait(25ms)
  expect tab.texts(css("h2")) == ["Awaiting the audit"]
  expect tab.is_visible("The island's audit isn't ready yet.")
  expect not tab.has_text(css("main"), "could have paid")
  tab.click("Survey it again")
  expect tab.is_visible("Begin the survey")
}

test "the sum comes after what's said of the player's own pay, which it would seem to be about" {
  tab = open_saved(played(3, [:by_the_book, :by_the_book, :by_the_book, :by_the_book]).journal)
  wait(100ms)
  expect tab.texts(css(".ledger ~ p"))[..2] == [
    "That's £154.09 more than the short cuts would have paid.",
    "This island could have paid £1,288.93.",
  ]
}

test "the report says how fast the coast grew, and how long a yardstick would make it" {
  tab = open_saved(played(3, [:hasty, :hasty, :hasty, :hasty]).journal)
  expect tab.has_text(css(".moral"), "it grew about 32% each time")
  expect tab.texts(css(".moral strong")) == ["1.40", "14,508 miles"]
}

test "heeding the book on the last lap alone makes a thorough surveyor" {
  tab = open_saved(played(3, [:hasty, :hasty, :hasty, :by_the_book]).journal)
  wait(100ms)
  expect tab.texts(css(".ledger tr:has(.lap-4) td")) == ["4", "115", "4", "1.45", "461.45"]
  expect tab.texts(css("h2, .pay strong")) == ["A thorough surveyor", "£1,164.16"]
  expect tab.is_visible("That's £56.00 more than the short cuts would have paid.")
}

fn after_lost_days(count: Int) -> BrowserTab {
  tab = set_out(3)
  for _ in 0..count {
    for _ in 0..3 { slip(tab) }
    tab.click("Make camp")
    sleep_on_it(tab)
  }

  tab
}

test "a lost day costs no pay, if four laps close on the others" {
  set_time_limit(5m)
  tab = after_lost_days(1)
  hurry_through(tab, 4)
  wait(100ms)
  expect tab.texts(css("h2, .pay strong")) == ["Honest to a fault", "£1,108.16"]
  expect tab.is_visible("This island could have paid £1,288.93.")
}

test "a survey that runs out of days still sets a best" {
  set_time_limit(5m)
  tab = after_lost_days(2)
  hurry_through(tab, 3)
  expect tab.is_visible("Out of days") and tab.is_visible("You closed 3 of the 4 laps.")
  expect open_tab("/?island=3").texts(css(".best")) == ["Your best on this island is £702.71."]
}

test "five lost days set no best" {
  set_time_limit(2m)
  tab = after_lost_days(5)
  expect tab.is_visible("Out of days") and tab.count(css(".best")) == 0
  expect open_tab("/?island=3").count(css(".best")) == 0
}

test "a challenge has the pay and a link to the island" {
  tab = open_saved(played(3, [:by_the_book]).journal)
  tab.click("Challenge a friend")
  copied = tab.copied() else ""
  expect copied.starts_with("I made £185.26 from this coast. Can you? http")
    and copied.ends_with("/?island=3")
}
