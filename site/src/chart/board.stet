// The chart in its frame.
import ../game
import ./drawing
import ./terrain { Terrain }

pub view Board() {
  <div class="board">
    <div class="sheet">
      <svg viewBox={drawing.view_box()} role="img" aria-label="The island">
        <Terrain coast={game.coast}/>
      </svg>
    </div>
  </div>
}
