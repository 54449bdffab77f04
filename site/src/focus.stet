// Space works a button that the player has tabbed to, and otherwise plants the point. So a click on
// any button but the main one mustn't leave the focus there, or the next Space would repeat it.

pub const main_button = "main-button"

pub fn is_on_other_button() -> Bool {
  Window.find("button:not(#{main_button})", "").any(((_, has_focus)) => has_focus)
}

// Where the focus goes when a button beside the main one is clicked.
pub type Destination = where_it_was | main

// This is for the button's mousedown, which is what would give it the focus.
pub fn divert(event: PointerEvent, to: Destination) {
  event.prevent_default()
  if to == :main { Window.focus(main_button) }
}

// The options are also on the finished chart, which has no main button until New island brings it
// back. So they let a click take the focus, and pass it on afterward. A key's click has no count.
pub fn pass_on(event: PointerEvent) {
  if event.click_count > 0 { Window.focus(main_button) }
}
