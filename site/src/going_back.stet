// Back or Forward can bring this page out of the browser's cache, after others have played on.
import ./game
import ./saving/choice
import ./switching

// The page is in that cache, where what it holds goes out of date.
pub var is_away = false

task leave_and_come_back {
  loop {
    await Window.wait_for(["pagehide"])
    @is_away = true

    // The page may come back to another survey than the one that it was asking about.
    switching.withdraw_question()
    await Window.wait_for(["pageshow"])
    switching.switch_to(choice.on_coming_back(game.number))
    @is_away = false
  }
}
