// What the page knows, and the things that a player can do to it.
import router
import ./island/island { IslandNumber, island_count }
import ./rules/survey { Survey }

pub var number = number_in_address() else any_island()
pub var survey = Survey(island.coast_of(@number))

// Whatever reads this isn't drawn again at each step, as it would be if it read the survey.
pub live coast = @survey.coast

fn number_in_address() -> IslandNumber? {
  IslandNumber.of(try (try router.query("island")).to_int())
}

fn any_island() -> IslandNumber { Random.below(island_count) + 1 }

// The address names the island, so that it can be sent to a friend.
task keep_address {
  restart on @number

  router.replace("?island={@number}")
}
