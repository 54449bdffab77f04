// No move can be taken back, so the second half of a double click or tap mustn't make one.

// A tap is a click too. Its time is in milliseconds, and is when it happened, since a busy page may
// get to it much later.
pub type Input = key | click(F64)

const wait_ms = 400.0

// When the latest click that started the wait was.
var started_at: F64? = none

// A key that works a button also sends it a click, but one with no count.
pub fn input_of(event: PointerEvent) -> Input {
  if event.click_count == 0 { :key } else { :click(event.time_stamp) }
}

pub fn is_too_soon(input: Input) -> Bool {
  input is :click(time) and @started_at is some(start) and time - start < wait_ms
}

pub fn start_wait(input: Input) {
  if input is :click(time) { @started_at = time }
}
