// No move can be taken back, so three guards each ignore one kind of stray press.
//
// - The lift is for a key's bounce. For 0.18 s after the point starts to swing, no key or click can
//   plant it. It's part of the swing, in rules/swing.stet, and guards no other move.
// - The wait is for the second half of a double click or tap, which may land on another control.
//   For 0.4 s after one that counted, no click or tap makes any move. Keys never wait.
// - Settling is for a player who has found a rhythm, and presses once more after the day has ended.
//   For 1.5 s, no key or click sets out on the next day or leaves the finished chart.

const wait_ms = 400.0
const settling_time = 1500ms

// What made a press. A click or a tap has the time at which it happened, in milliseconds, since a
// busy page may get to it much later. A key has none.
pub type Input { clicked_at: F64? }

pub fn Input.key() -> Input { Input { clicked_at: none } }

// For a pointer that comes down or lifts. Those events have no count, so `of_click` would take one
// for a key.
pub fn Input.of_pointer(event: PointerEvent) -> Input { Input { clicked_at: event.time_stamp } }

// For a button's click. A key that works a button also sends it a click, but one with no count.
pub fn Input.of_click(event: PointerEvent) -> Input {
  if event.click_count == 0 { Input.key() } else { Input.of_pointer(event) }
}

var wait_started_at: F64? = none

pub fn start_wait(input: Input) {
  if input.clicked_at is some(time) { @wait_started_at = time }
}

pub fn is_too_soon(input: Input) -> Bool {
  input.clicked_at is some(time) and @wait_started_at is some(start) and time - start < wait_ms
}

pub live is_settling = settle.running

pub action settle() {
  restart if running

  await sleep(settling_time)
}

pub fn stop_settling() { settle.stop() }
