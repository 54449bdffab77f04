import test_tabs { css, wait }
import ../testing/playing {
  open_muted, open_saved, restore, set_out, sleep_on_it, slip, step, walk_lap,
}
import ../testing/reading { findings }
import ../testing/stored { keep_elsewhere }
import ../testing/voyages { after_days, edited, played, pressed }

with test_tabs

test "the evening says what the lap could have paid, and nothing of that shows before or after" {
  tab = set_out(3)
  for _ in 0..5 {
    expect findings(tab).is_empty()
    step(tab, "short_cut")
  }

  expect findings(tab)
    == ["This lap could have paid £185.81.", "Step 5 cost £10.72. The long way was better."]
  sleep_on_it(tab)
  expect findings(tab).is_empty()
}

test "the short cut can be the better way" {
  tab = open_saved(pressed(3, "LLLLL").journal)
  expect findings(tab)
    == ["This lap could have paid £185.81.", "Step 3 cost £0.55. The short cut was better."]
}

test "slips that cost nothing aren't misses" {
  tab = open_saved(pressed(3, "xxSSSSL").journal)
  expect tab.is_visible("Home on the last ray") and tab.texts(css(".pay strong")) == ["£185.81"]
  expect findings(tab) == ["Not a penny missed."]
}

test "a slip is listed among the steps by its cost, and a new tab shows the same audit" {
  tab = set_out(1)
  slip(tab)
  expect walk_lap(tab, "short_cut") == 5
  expected: List<Text> = [
    "This lap could have paid £242.37.",
    "Step 1 cost £31.76. The long way was better.",
    "A slip before step 1 cost £24.02.",
    "Step 2 cost £0.43. A middle way was better.",
  ]
  expect findings(tab) == expected and tab.count(css(".findings ol li")) == 3
  tab.close()
  expect findings(open_muted(1)) == expected
}

test "a lost day has no audit, and isn't part of the next day's" {
  tab = open_saved(pressed(1, "xLLLLLL").journal)
  expect tab.is_visible("Caught by the dark") and findings(tab).is_empty()
  sleep_on_it(tab)
  expect walk_lap(tab, "long_way") == 7 and tab.texts(css(".pay strong")) == ["£242.37"]
  expect findings(tab) == ["Not a penny missed."]
}

test "nor does a lost day show the audit of the lap before" {
  tab = open_saved(pressed(3, "SSSSS/{"x".repeat(16)}").journal)
  expect tab.is_visible("Caught by the dark") and findings(tab).is_empty()
}

test "the misses after the third make one line" {
  tab = open_saved(after_days(3, [:by_the_book, :by_the_book]).journal)
  expect findings(tab) == [
    "This lap could have paid £271.90.",
    "Step 9 cost £16.08. The long way was better.",
    "Step 4 cost £0.46. The short cut was better.",
    "Step 5 cost £0.08. A middle way was better.",
    "1 other miss cost £0.06.",
  ]
}

test "an edited journal that left the open crossings still opens" {
  tab = open_saved(edited(3).journal)
  expect findings(tab) == ["This lap left the open crossings, so it can't be audited."]
}

test "the book says when the audit isn't ready, and the main button doesn't wait for it" {
  tab = open_saved(pressed(3, "SSSSS").journal)
  expect tab.is_visible("The audit isn't ready yet.")
  tab.click("Set out on day 2")
  expect tab.is_visible("Light for 16 more steps") and findings(tab).is_empty()
}

test "the main button is in sight, and stays where it is when the audit comes" {
  set_time_limit(2m)
  tab = open_muted(1)
  for (width, height) in [(1280, 800), (1024, 620), (844, 390), (360, 640), (320, 568)] {
    tab.resize(width, height)
    restore(tab, pressed(1, "xSSSSS").journal)
    expect tab.is_visible("The audit isn't ready yet.")
    button = tab.bounding_box("Set out on day 2")
    expect findings(tab).size == 4 and tab.bounding_box("Set out on day 2") == button
    expect 0.0 < button.y and button.y + button.height < F64(height)
  }
}

test "a survey that ran out of days has audits for its closed laps alone" {
  tab = open_saved(pressed(3, "SSSSS{"/{"x".repeat(16)}".repeat(4)}").journal)
  expect tab.is_visible("Out of days") and findings(tab).is_empty()
  expect not tab.has_text(css("main"), "could have paid") and tab.count(css(".key button")) == 1
  tab.click(css(".key .lap-1"))
  expect findings(tab)
    == ["This lap could have paid £185.81.", "Step 5 cost £10.72. The long way was better."]
  expect not tab.has_text(css("main"), "271.90")
}

test "a new survey shows nothing of the last one's audits" {
  set_time_limit(2m)
  tab = open_saved(played(3, [:hasty]).journal)
  tab.click(css(".key .lap-1"))
  expect findings(tab)[1] == "Step 5 cost £10.72. The long way was better."
  for label in ["Survey it again", "Begin the survey"] { tab.click(label) }
  _ = walk_lap(tab, "long_way")
  expect findings(tab)[1] == "Step 3 cost £0.55. The short cut was better."
}

test "an audit doesn't push the report's buttons out of sight" {
  set_time_limit(2m)
  tab = open_saved(played(3, [:by_the_book, :by_the_book, :by_the_book, :by_the_book]).journal)
  tab.resize(1280, 680)
  tab.click(css(".key .lap-2"))
  expect findings(tab).size == 5
  (button, book) = (tab.bounding_box("Survey it again"), tab.bounding_box(css(".book")))
  expect button.y + button.height <= book.y + book.height
}

test "an audit that's under way doesn't follow the player to another island's evening" {
  set_time_limit(2m)
  tab = open_muted(3)
  keep_elsewhere(tab, [:make_camp])
  restore(tab, pressed(3, "SSSSS").journal)
  tab.click("New island")
  expect tab.is_visible("The audit isn't ready yet.")
  tab.click("Abandon it")
  expect tab.is_visible("Caught by the dark") and findings(tab).is_empty()

  // With nothing to audit there, a stray result would only show on that island's own lap 1.
  sleep_on_it(tab)
  _ = walk_lap(tab, "short_cut")
  expect not findings(tab).is_empty() and not tab.has_text(css(".findings"), "£185.81")
}
