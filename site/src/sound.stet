// The game's few sounds.
import browser
import ./settings

// A browser allows sound only after a press, so this is made for the first note.
var audio: AudioContext? = none

// The steps climb a scale, and the long way adds the chink of a coin.
pub fn step(is_long_way: Bool, count: Int) {
  play(pentatonic(count % 5) / 2.0, seconds: 0.14)
  if is_long_way {
    play(pentatonic(count % 5) * 3.0, delay: 0.06, seconds: 0.35)
  }
}

pub fn slip() { play(104.0, seconds: 0.25, volume: 0.3) }

pub fn home() {
  for i, degree in [0, 2, 3, 5] { play(pentatonic(degree), delay: 0.11 * F64(i), seconds: 0.7) }
}

pub fn nightfall() {
  for i, degree in [4, 2, 1] {
    play(pentatonic(degree) / 4.0, delay: 0.25 * F64(i), seconds: 0.9)
  }
}

fn pentatonic(degree: Int) -> F64 { [523.25, 587.33, 659.25, 783.99, 880.0, 1046.5][degree] }

fn play(frequency: F64, delay: F64 = 0.0, seconds: F64 = 0.2, volume: F64 = 0.12) {
  if settings.is_muted { return }
  if @audio is none and window.supports("AudioContext") { @audio = AudioContext() }
  context = @audio else return
  start = context.current_time + delay
  tone = OscillatorNode(context, frequency: frequency, type: :triangle)
  loudness = GainNode(context)
  loudness.gain.set_value_at_time(volume, start)
  loudness.gain.exponential_ramp_to_value_at_time(0.001, start + seconds)
  tone.connect(loudness)
  loudness.connect(context.destination)
  tone.start(start)
  tone.stop(start + seconds)
}
