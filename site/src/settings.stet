// The choices that a player's browser remembers.
import json { Json }
import storage
import ./rules/swing { Pace }

// A pace that hasn't been chosen follows the device.
data Choices { pace: Pace? = none, is_muted: Bool = false }
Choices is Json

live choices = storage.slot("paid-by-the-mile.settings", Choices {})
var prefers_stillness = Window.matches_media("(prefers-reduced-motion: reduce)")

pub live pace = @choices.value.pace else if @prefers_stillness { Pace.by_hand } else { Pace.steady }
pub live is_muted = @choices.value.is_muted

pub fn toggle_sound() { @choices.change(it => it.is_muted = not it.is_muted) }

pub fn set_pace(chosen: Pace) { @choices.change(it => it.pace = chosen) }
