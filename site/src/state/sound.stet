// The thud and the chime of a join.
import browser
import storage

// A pentatonic scale, in semitones. Each join rings one note higher than the last.
const scale = [0, 2, 4, 7, 9]
const lowest_note = 261.63

live setting = storage.slot("sound", true)
pub live is_on = @setting.value

// A browser allows sound only after a click or a key press, so this is made for the first note.
var audio: AudioContext? = none

pub fn toggle() { @setting.set(not @is_on) }

pub fn join(joins_made: Int, is_last: Bool) {
  if not @is_on { return }
  play(58.0, delay: 0.0, length: 0.5, loudness: 0.4)
  for step in 0..(if is_last { 4 } else { 1 }) {
    play(pitch(joins_made + step), delay: 0.05 + F64(step) * 0.16, length: 1.6, loudness: 0.1)
  }
}

fn pitch(note: Int) -> F64 {
  lowest_note * (F64(note / 5 * 12 + scale[note % 5]) / 12.0).exp2()
}

expect pitch(4).is_near(440.0, 0.1) and pitch(9).is_near(880.0, 0.1)

fn play(frequency: F64, delay: F64, length: F64, loudness: F64) {
  if @audio is none and window.supports("AudioContext") { @audio = AudioContext() }
  context = @audio else return
  start = context.current_time + delay
  tone = OscillatorNode(context, frequency: frequency, type: :triangle)
  volume = GainNode(context)
  volume.gain.set_value_at_time(loudness, start)
  volume.gain.exponential_ramp_to_value_at_time(0.001, start + length)
  tone.connect(volume)
  volume.connect(context.destination)
  tone.start(start)
  tone.stop(start + length)
}
