// A game about measuring a coast with dividers. This file lays out the page.
import ./chart/board { Board }
import ./game
import ./island/names

fn press_key(event: KeyEvent) {
  if event.key != " " { return }
  event.prevent_default()
  if not event.repeat { game.plant() }
}

view Page() {
  <main class="dark" on.keydown={press_key(event)}>
    <header>
      <h1>"Paid by the Mile"</h1>
      <p>"Chart No. {game.number} · {names.of_island(game.number)}"</p>
    </header>
    <div class="frame"><Board/></div>
  </main>
}
