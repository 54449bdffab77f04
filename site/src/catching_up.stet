// When a tab looks to see if it's behind. The rule itself, and all the tests, are in saving/choice.
import ./game
import ./going_back
import ./saving/choice
import ./saving/own
import ./sound
import ./switching

// A hidden tab may be frozen, and hear nothing of what the others store.
task keep_up {
  run while not going_back.is_away
  restart on game.number

  loop {
    _ = catch_up()
    await Window.wait_for(["storage", "visibilitychange"])
  }
}

// Takes up the island's kept survey if the tab is behind it, and returns whether it was.
pub fn catch_up() -> Bool {
  // It isn't a move, so it's silent, and changes no kept survey and no best.
  claim never uses sound.play
  claim never uses Storage.set except [own.save]

  ahead = choice.on_catching_up(game.journal) else return false
  switching.switch_to(ahead)
  true
}
