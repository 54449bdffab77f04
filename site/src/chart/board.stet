// The chart in its frame, which follows the dividers around the island.
import ../auditors
import ../controls
import ../game
import ../guards { Input }
import ../rules/survey { Survey }
import ../rules/lap { Lap }
import ../rules/point { Point }
import ./audit_marks { AuditMarks, RouteKey }
import ./drawing { sheet_size }
import ./outline { Flag, Outline }
import ./overlays { Inset, Warnings }
import ./screen
import ./step { Crossings, Step }
import ./terrain { Terrain }

// The frame shows a square of the chart that's `size` across, with `focus` in its middle.
data Camera { focus: Point = Point {}, size: F64 = sheet_size }

// A short ruler is seen from closer up, but with more rulers' worth of coast around it.
fn camera_over(lap: Lap) -> Camera {
  ruler = F64(lap.reach.ruler)
  size = 2.9 * ruler + 900.0

  // From far off the view leans toward the middle, to keep most of the island in sight.
  Camera { focus: lap.coast.point_at(lap.pivot()) * (1.0 - ruler / 9000.0), size }
}

fn press_mouse(event: PointerEvent) {
  if event.button == 0 and not event.touch { controls.press(:main, Input.of_pointer(event)) }
}

// A finger counts only as it lifts, since it may have come down to scroll the page.
fn lift_finger(event: PointerEvent) {
  if event.touch { controls.press(:main, Input.of_pointer(event)) }
}

pub view Board() {
  live camera = if game.scene == :walking { camera_over(game.survey.lap) } else { Camera {} }
  live unit = screen.unit_for(@camera.size)

  <div class="board" on.pointerdown={press_mouse(event)} on.pointerup={lift_finger(event)}>
    <Sheet camera={@camera}>
      <svg viewBox={drawing.view_box()} role="img" aria-label="The island">
        <Terrain number={game.number} coast={game.coast}/>
      </svg>
      <svg viewBox={drawing.view_box()} aria-hidden="true">
        <g class.faint={game.scene == :walking}>
          for i, lap in game.charted key i {
            <g class.faint={auditors.drawn_audit is not none and auditors.audited != i}>
              <Outline lap={lap} number={i + 1} unit={@unit}/>
            </g>
          }
        </g>
        if not game.survey.lap.is_closed() {
          <Outline lap={game.survey.lap} number={game.survey.lap_number()} unit={@unit}/>
        }
        if game.survey.stage() == :walking { <Step unit={@unit}/> }
        <Flag at={game.coast.point_at(0)} unit={@unit}/>
        if auditors.drawn_audit is some(audit) {
          <AuditMarks audit={audit} unit={@unit} pixel={screen.pixel_below(0.0)}/>
        }
      </svg>
    </Sheet>
    <div class="dusk" style.opacity={dusk(game.survey)}></div>
    if auditors.drawn_audit is not none { <RouteKey number={game.survey.lap_number()}/> }
    if game.scene == :walking {
      if game.survey.lap_number() > 1 {
        <Inset lap={game.survey.lap} number={game.survey.lap_number()}/>
      }
      <Warnings news={game.news} outlook={game.outlook} presses={game.survey.presses}/>
    }

    // The marks come last, so that nothing can hide one.
    <Sheet camera={@camera}>
      <svg viewBox={drawing.view_box()} aria-hidden="true"><Crossings unit={@unit}/></svg>
    </Sheet>
  </div>
}

// The browser slides the whole sheet, so the terrain isn't drawn again as the view moves. It
// stops on a whole pixel, where it's sharp.
view Sheet(camera: Camera, children: view()) {
  live offset =
    (camera.focus + Point { x: sheet_size, y: sheet_size } / 2.0) * (-100.0 / camera.size)

  <div
    class="sheet"
    style.width="{100.0 * sheet_size / camera.size}cqmin"
    style.translate="round({@offset.x}cqmin, 1px) round({@offset.y}cqmin, 1px)"
  >
    children()
  </div>
}

// The light reddens through the last part of a day, and stays so for a surveyor who's caught out.
fn dusk(survey: Survey) -> F64 {
  if survey.stage() == :home { 0.0 } else { survey.share_of_day().powi(4) }
}
