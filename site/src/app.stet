// A game about measuring a coast with dividers. This file lays out the page.
import widgets/dialog
import widgets/shortcuts { Command }
import widgets/toasts
import ./book/book { FieldBook }
import ./book/options { Options }
import ./chart/board { Board }
import ./chart/final_chart { FinalChart }
import ./controls
import ./focus
import ./game
import ./guards { Input }
import ./island/names
import ./saving/kept
import ./swinging
import ./switching

// A kept survey is discarded only by a move, or by the player's yes to abandoning it.
claim before switching.abandon() { dialog.confirm returned true }
claim never uses kept.discard except [switching.abandon, kept.note_move]

// No move gets round the checks in `controls.press`, and no change of survey round `switch_to`.
claim never uses kept.note_move except [controls.press]
claim never uses game.begin except [controls.press]
claim never uses game.show except [switching.switch_to]

type Key = press | move_on | walk_on

const commands: List<Command<Key>> = [
  Command { id: :press, label: "Plant the point", keys: "space" },
  Command { id: :move_on, label: "Next crossing", keys: "right" },
  Command { id: :walk_on, label: "Walk on", keys: "w" },
]

var listener = shortcuts.Listener()

fn press_key(event: KeyEvent) {
  // The finished chart has its own uses for these keys.
  if game.scene == :final_chart { return }

  // Space works a button as usual, for someone who has tabbed to it.
  if event.key == " " and focus.is_on_other_button() { return }
  key = @listener.press(event, commands) else return
  if event.repeat { return }
  match key {
    :press => controls.press(:main, Input.key())
    :move_on => swinging.move_on()
    :walk_on => controls.press(:walk_on, Input.key())
  }
}

view Page() {
  <main class="dark" on.keydown={press_key(event)}>
    <header>
      <h1>"Paid by the Mile"</h1>
      <p>"Chart No. {game.number} · {names.of_island(game.number)}"</p>
    </header>
    <div class="frame">
      if game.scene == :final_chart {
        <FinalChart number={game.number} coast={game.coast} laps={game.charted}/>
      } else {
        <Board/>
      }
    </div>
    <div class="book"><FieldBook/></div>
    <footer><Options/></footer>
    <toasts.ToastList/>
  </main>
}
