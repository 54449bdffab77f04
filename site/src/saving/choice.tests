// Which survey a tab shows, on arriving, on catching up and after Survey it again.
import json
import test_tabs { BrowserTab, css, open_tab, wait }
import ../rules/journal { Move }
import ../testing/playing {
  at_first_choice, hurry_on, hurry_through, open_muted, open_saved, set_out, sleep_on_it, slip,
  step, step_by_hand,
}
import ../testing/reading { carrying_on, findings, on_day_one, opening_page, progress, shown }
import ../testing/stored { keep_elsewhere, kept_key, last_played_key, set_aside_elsewhere }
import ../testing/voyages { played, pressed }

with test_tabs

test "a tab takes up the laps that another has closed, whether it was there or has just come" {
  set_time_limit(2m)
  (has_moved, was_elsewhere) = (each(false, true), each(false, true))
  idle = if has_moved { at_first_choice() } else { open_muted(3) }
  if was_elsewhere { idle.visit("/?island=1") }
  player = open_muted(3)
  hurry_through(player, 2)
  audit = findings(player)
  player.close()
  if was_elsewhere { idle.visit("/?island=3") }
  expect idle.is_visible("Home before dark") and idle.texts(css(".pay strong")) == ["£398.39"]
  expect findings(idle) == audit and audit[0].starts_with("This lap could have paid £2")
  expect idle.is_visible(carrying_on)
}

test "two tabs that take turns play one survey" {
  first = at_first_choice()
  second = open_muted(3)
  step(first, "short_cut")
  slip(second)
  for tab in [first, second] { expect progress(tab) == on_day_one(96, 3) }
  expect first.is_visible(carrying_on) and not second.is_visible(carrying_on)
  expect first.count(css(".slip, .flash")) == 0
  for tab in [first, second] { tab.reload() }
  for tab in [first, second, open_tab("/?island=3")] { expect progress(tab) == on_day_one(96, 3) }
}

test "where two surveys really differ, each tab keeps its own, and the last to move is kept" {
  first = at_first_choice()
  first.visit("/?island=1")
  second = open_muted(3)
  for label in ["New island", "Abandon it"] { second.click(label) }
  second.visit("/?island=3")
  second.click("Begin the survey")
  slip(second)
  second.press("w")
  first.visit("/?island=3")
  expect progress(first) == on_day_one(64, 5) and progress(second) == on_day_one(64, 4)
  step(first, "short_cut")
  expect progress(second) == on_day_one(64, 4)
  for tab in [first, second] { tab.reload() }
  expect progress(first) == on_day_one(96, 4) and progress(second) == on_day_one(64, 4)
  expect not first.is_visible(carrying_on) and not second.is_visible(carrying_on)
  expect progress(open_tab("/?island=3")) == on_day_one(96, 4)
}

// A tab that's frozen hears nothing of what the others save.
test "a tab that has missed another's moves catches up at any press, and doesn't make that move" {
  set_time_limit(5m)
  (own, more, target) = each(
    ("", "SS", "Begin the survey"),
    ("S", "x", "Plant the point"),
    ("S", "SL", "Walk on"),
    ("SS", "SSS/S", css(".board")),
    ("xxx", "S", "Make camp"),
    ("SSSSS", "/SS", "Set out on day 2"),
  )
  is_by_key = each(false, true)
  tab = open_saved(pressed(3, own).journal)
  wait(1s)
  ahead = json.encode(pressed(3, own + more).journal)
  tab.store(:local, kept_key(3), ahead, is_heard: false)
  if not is_by_key {
    tab.click(target)
  } else if target == css(".board") {
    tab.press("space")
  } else {
    tab.press_in(target, "enter")
  }

  expect tab.stored(:local, kept_key(3)) == ahead
  expect tab.is_visible(carrying_on) and shown(tab) == shown(open_tab("/?island=3"))
}

test "a tab that has missed another's moves catches up as soon as it's looked at" {
  tab = at_first_choice()
  tab.hide()
  tab.store(:local, kept_key(3), json.encode(pressed(3, "SSSx").journal), is_heard: false)
  tab.show()
  expect progress(tab) == on_day_one(96, 3) and tab.is_visible(carrying_on)
}

test "New island shows the tab's own survey of the island that it picks, unless that's behind" {
  set_time_limit(2m)
  camp: List<Move> = [:make_camp]
  (own_moves, kept_moves, heading, is_taken_up) = each(
    (camp, List<Move>(), "Caught by the dark", false),
    (List<Move>(), camp, "Caught by the dark", true),
    (camp, camp + [:begin_next_day], "Day 2 of 5 Lap 1 of 4", true),
  )
  tab = open_muted(3)
  if not own_moves.is_empty() { set_aside_elsewhere(tab, own_moves) }
  if not kept_moves.is_empty() { keep_elsewhere(tab, kept_moves) }
  tab.reload()
  tab.click("New island")
  expect tab.address() != "/?island=3" and tab.texts(css(".field-book h2")) == [heading]
  expect tab.is_visible(carrying_on) == is_taken_up
}

test "catching up changes nothing that's kept, and an old evening's audit gives way to the new" {
  tab = open_saved(pressed(3, "SSSSS").journal)
  expect findings(tab)[0] == "This lap could have paid £185.81."
  ahead = pressed(3, "SSSSS/" + "S".repeat(13)).journal
  tab.store(:local, last_played_key, "[4,3]")
  tab.store(:local, kept_key(3), json.encode(ahead))
  expect tab.texts(css(".pay strong")) == ["£398.39"]
  expect findings(tab) == findings(open_tab("/?island=3"))
  expect tab.stored(:local, kept_key(3)) == json.encode(ahead)
  expect tab.stored(:local, last_played_key) == "[4,3]"
}

test "a tab that has only looked at a survey follows it, and has none of its own afterward" {
  player = set_out(3)
  step(player, "long_way")
  onlooker = open_muted(3)
  step(player, "long_way")
  expect progress(onlooker) == on_day_one(64, 5)
  onlooker.reload()
  expect progress(onlooker) == on_day_one(64, 5) and onlooker.is_visible(carrying_on)
  for label in ["New island", "Abandon it"] { player.click(label) }
  onlooker.reload()
  expect shown(onlooker) == opening_page
}

test "a tab that has played keeps what it has caught up with, though that's no longer kept" {
  first = at_first_choice()
  second = open_muted(3)
  step(second, "short_cut")
  for label in ["New island", "Abandon it"] { second.click(label) }
  first.reload()
  expect progress(first) == on_day_one(96, 4)
}

test "after Survey it again, the opening page stays until another tab moves on that island" {
  set_time_limit(2m)
  again = open_saved(played(3, [:hasty]).journal)
  other = at_first_choice()
  again.click("Survey it again")
  step(set_out(30), "short_cut")
  again.hide()
  again.show()
  wait(5s)
  expect shown(again) == opening_page
  if each(false, true) { again.click("Begin the survey") }
  step(other, "short_cut")
  expect progress(again) == on_day_one(96, 4) and again.is_visible(carrying_on)
}

test "after Survey it again, a move starts the kept survey afresh, and the tab can be behind again" {
  again = open_saved(played(3, [:hasty]).journal)
  at_first_choice().close()
  for label in ["Survey it again", "Begin the survey"] { again.click(label) }
  step(again, "short_cut")
  other = open_muted(3)
  for tab in [again, other] { expect progress(tab) == on_day_one(32, 6) }
  step(other, "short_cut")
  expect progress(again) == on_day_one(64, 5)
}

test "after Survey it again, the survey that was passed over is taken up if it's played anew" {
  again = open_saved(played(3, [:hasty]).journal)
  other = at_first_choice()
  again.click("Survey it again")
  for label in ["New island", "Abandon it"] { other.click(label) }
  _ = at_first_choice()
  expect progress(again) == on_day_one(64, 5) and again.is_visible(carrying_on)
}

test "after Survey it again, a reload takes up the kept survey" {
  again = open_saved(played(3, [:hasty]).journal)
  _ = at_first_choice()
  again.click("Survey it again")
  expect shown(again) == opening_page
  again.reload()
  expect progress(again) == on_day_one(64, 5) and again.is_visible(carrying_on)
}

test "a tab that follows a survey stops short of its last step, and can finish it from there" {
  set_time_limit(5m)
  player = at_first_choice()
  onlooker = open_muted(3)
  hurry_through(player, 3)
  sleep_on_it(player)

  // The lap ends with a run of nine steps, which W would take as one.
  while progress(player)[1] != "368 miles" { hurry_on(player) }
  for _ in 0..9 { step_by_hand(player, "short_cut") }
  expect progress(onlooker) == ["Day 4 of 5 Lap 4 of 4", "400 miles", "Light for 15 more steps"]
  if each(true, false) {
    step_by_hand(onlooker, "short_cut")
    expect onlooker.count(css(".final-chart")) == 1
    expect onlooker.texts(css(".pay strong")) == ["£1,108.16"]
  } else {
    onlooker.reload()
    expect shown(onlooker) == opening_page
    expect onlooker.is_visible("Your best on this island is £1,108.16.")
  }
}

test "a tab catches up while it's asking whether to abandon the survey" {
  asking = at_first_choice()
  asking.click("New island")
  other = open_muted(3)
  hurry_through(other, 1)
  other.close()
  asking.click("Carry on")
  for tab in [asking, open_tab("/?island=3")] {
    expect tab.is_visible("Home before dark") and tab.is_visible(carrying_on)
    expect tab.texts(css(".pay strong")) == ["£175.09"]
  }
}
