// A few small sounds, which are made on the spot.
import browser
import storage

live setting = storage.slot("rain-on-the-plans-sound", true, shows_notice: false)
pub live is_on = @setting.value

// A browser allows sound only after a click or a key press, so this is made for the first note.
var audio: AudioContext? = none

pub fn toggle() { @setting.set(not @is_on) }

pub fn drip() { note(500.0, 1400.0, length: 0.16) }

pub fn knock() {
  for delay in [0.0, 0.26, 0.52] { note(260.0, 110.0, delay: delay, length: 0.09) }
}

pub fn fanfare() {
  for index, pitch in [523.25, 659.25, 783.99, 1046.5] {
    note(pitch, pitch, delay: F64(index) * 0.11, length: 0.7)
  }
}

// A note slides from one pitch to another as it dies away. Its times are in seconds.
fn note(from: F64, to: F64, delay: F64 = 0.0, length: F64 = 0.1) {
  if not @is_on { return }
  if @audio is none and window.supports("AudioContext") { @audio = AudioContext() }
  context = @audio else return
  start = context.current_time + delay
  tone = OscillatorNode(context, frequency: from, type: :sine)
  tone.frequency.set_value_at_time(from, start)
  tone.frequency.exponential_ramp_to_value_at_time(to, start + length)
  volume = GainNode(context)
  volume.gain.set_value_at_time(0.14, start)
  volume.gain.exponential_ramp_to_value_at_time(0.001, start + length)
  tone.connect(volume)
  volume.connect(context.destination)
  tone.start(start)
  tone.stop(start + length)
}
