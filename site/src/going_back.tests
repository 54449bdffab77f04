// Back and Forward can bring a page out of the browser's cache just as it was left. A test's own
// `back` loads it again, so this sends the cache's events. test/going_back.py tries the real thing.
import json
import random
import test_tabs { BrowserTab, css, open_blank_tab }
import ./rules/journal { Journal }
import ./testing/playing { open_muted, open_saved }
import ./testing/reading { findings, shown }
import ./testing/stored { journal_key, kept_key, set_aside_key }
import ./testing/voyages { played, pressed }

with test_tabs

// Some of these go farther along the same way as others, and some go their own ways.
fn journals() -> List<Journal> {
  ["", "SS", "SSS", "SSL", "SSSSS", "SSLSS", "SSSSS/S"].map(letters => pressed(3, letters).journal)
    + [played(3, [:hasty]).journal]
}

// Stores what other pages would have: the tab's own survey of island 3, and the kept one.
fn store_drawn(tab: BrowserTab, journals: [Journal], edit rng: random.Rng) {
  (own, kept) = (journals[rng.below(journals.size)], journals[rng.below(journals.size)])
  latest = if rng.below(2) == 0 { own } else { pressed(4, "S").journal }
  tab.store(:tab, journal_key, json.encode(latest), is_heard: false)
  tab.store(:tab, set_aside_key, json.encode([(3, own.moves)]), is_heard: false)
  tab.store(:local, kept_key(3), json.encode(kept), is_heard: false)
}

fn survey_and_audit(tab: BrowserTab) -> List<Text> { findings(tab) + shown(tab) }

test "whatever was played while a page was in the cache, it comes back as a reload would show it" {
  set_time_limit(5m)
  var rng = random.new(each(1, 2))
  (tab, all) = (open_muted(3), journals())
  for _ in 0..20 {
    tab.fire_event(css("main"), "pagehide")
    store_drawn(tab, all, edit rng)
    reloaded = after_reload(tab)

    // Chromium makes a page visible before it says that it has come back.
    for event in ["visibilitychange", "pageshow"] { tab.fire_event(css("main"), event) }
    expect survey_and_audit(tab) == reloaded
    if rng.below(2) == 0 {
      tab.reload()
      expect survey_and_audit(tab) == reloaded
    }
  }
}

// What a page that was loaded now would show, with all that this tab has stored.
fn after_reload(tab: BrowserTab) -> List<Text> {
  twin = open_blank_tab()
  for key in tab.stored_keys(:tab) { twin.store(:tab, key, tab.stored(:tab, key)) }
  twin.visit("/?island=3")
  seen = survey_and_audit(twin)
  twin.close()
  seen
}

test "a page doesn't come back asking about the survey that it was left with" {
  tab = open_saved(pressed(3, "SS").journal)
  tab.click("New island")
  expect tab.is_visible("Abandon this survey?")
  for event in ["pagehide", "pageshow"] {
    tab.fire_event(css(if tab.count(css("dialog")) == 1 { "dialog" } else { "main" }), event)
  }

  expect not tab.is_visible("Abandon this survey?") and tab.address() == "/?island=3"
}
