// The page's address names its island, so that it can be sent to a friend.
import browser
import router
import ./island/island { IslandNumber }

pub fn island_number() -> IslandNumber? {
  IslandNumber.of(try (try router.query("island")).to_int())
}

pub fn show(number: IslandNumber) { router.replace("?island={number}") }

pub fn in_full() -> Text { window.location.href }
