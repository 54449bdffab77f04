// The swing that's on the chart, and the clock that drives it.
import ./game
import ./rules/swing { Swing }
import ./settings

// There's none while the dividers are put away.
pub var swing = new_swing()

// A view that reads these is drawn again only when they change, and not at each frame.
pub live crossings = @swing?.crossings else []
pub live current = @swing?.current()
pub live can_move_on = settings.pace == :by_hand and @crossings.any(it => it.kind == :short_cut)

fn new_swing() -> Swing? {
  if game.survey.stage() == :walking { Swing.of(game.survey.lap, settings.pace) } else { none }
}

pub fn start_afresh() { @swing = new_swing() }

pub fn move_on() {
  if @can_move_on and edit @swing is some(waiting) { waiting.move_on() }
}

task follow_pace {
  restart on settings.pace

  start_afresh()
}

task keep_swinging {
  run while @swing?.is_waiting() == false

  var last_frame = await Window.next_frame()
  loop {
    now = await Window.next_frame()

    // A hidden tab gets no frames, so a long gap counts as a short one.
    if edit @swing is some(moving) { moving.advance(min(now - last_frame, 100.0) / 1000.0) }
    last_frame = now
  }
}
