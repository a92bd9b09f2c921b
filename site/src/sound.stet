// The ring of the penny, the snap of a card and a little fanfare, all made of plain tones.
import browser
import storage

live muted = storage.slot("muted", false)
pub live is_muted = @muted.value

// A browser allows sound only after a click or a key press, so this is made for the first flip.
var audio: AudioContext? = none

pub fn toggle() { @muted.set(not @is_muted) }

// A struck coin's overtones aren't harmonics, which is what makes it sound like metal.
pub fn ring() {
  if @is_muted { return }
  if @audio is none and window.supports("AudioContext") { @audio = AudioContext() }
  for pitch in [2490.0, 3720.0, 5810.0] { tone(pitch, volume: 0.03, length: 0.8) }
}

pub fn land() { tone(190.0, volume: 0.2, length: 0.12) }

pub fn snap() {
  tone(440.0, volume: 0.08, length: 0.08)
  tone(330.0, volume: 0.08, length: 0.12, delay: 0.07)
}

pub fn fanfare() {
  for i, pitch in [523.3, 659.3, 784.0, 1046.5] {
    tone(pitch, volume: 0.07, length: 0.5, delay: 0.1 + 0.09 * F64(i))
  }
}

// `length` and `delay` are in seconds.
fn tone(pitch: F64, volume: F64, length: F64, delay: F64 = 0.0) {
  if @is_muted { return }
  context = @audio else return
  start = context.current_time + delay
  oscillator = OscillatorNode(context, frequency: pitch, type: :sine)
  fader = GainNode(context)
  fader.gain.set_value_at_time(volume, start)
  fader.gain.exponential_ramp_to_value_at_time(0.0001, start + length)
  oscillator.connect(fader)
  fader.connect(context.destination)
  oscillator.start(start)
  oscillator.stop(start + length)
}
