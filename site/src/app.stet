// A game about measuring a coast with dividers. This file lays out the page.
import widgets/shortcuts { Command }
import ./book/book { FieldBook }
import ./chart/board { Board }
import ./game
import ./island/names

type Key = press

const commands: List<Command<Key>> = [
  Command { id: :press, label: "Plant the point", keys: "space" },
]

var listener = shortcuts.Listener()

fn press_key(event: KeyEvent) {
  key = @listener.press(event, commands) else return
  if event.repeat { return }
  match key {
    :press => game.press()
  }
}

view Page() {
  <main class="dark" on.keydown={press_key(event)}>
    <header>
      <h1>"Paid by the Mile"</h1>
      <p>"Chart No. {game.number} · {names.of_island(game.number)}"</p>
    </header>
    <div class="frame"><Board/></div>
    <div class="book"><FieldBook/></div>
  </main>
}
