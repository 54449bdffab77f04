// A game about measuring a coast with dividers. This file lays out the page.
import ./chart/board { Board }
import ./game
import ./island/names

view Page() {
  <main class="dark">
    <header>
      <h1>"Paid by the Mile"</h1>
      <p>"Chart No. {game.number} · {names.of_island(game.number)}"</p>
    </header>
    <div class="frame"><Board/></div>
  </main>
}
