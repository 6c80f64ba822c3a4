// Short chimes, as the crew would hear them over the radio.
import browser
import storage

live muted = storage.slot("muted", false)
pub live is_muted = @muted.value

// A browser only allows sound after a click or a key press, so this is made for the first note.
var audio: AudioContext? = none

pub fn toggle() { @muted.set(not @is_muted) }

// Plays notes one after another. Each is in semitones from middle C.
pub fn play(notes: [Int]) {
  if @is_muted { return }

  // After a reload, a sack can land before any press. Its notes would be held back until the next.
  if window.supports("UserActivation") and not navigator.user_activation.has_been_active { return }
  if @audio is none and window.supports("AudioContext") { @audio = AudioContext() }
  context = @audio else return
  for i, note in notes {
    start = context.current_time + F64(i) * 0.08
    tone = OscillatorNode(context, frequency: 261.63 * (F64(note) / 12.0).exp2(), type: :triangle)
    volume = GainNode(context)
    volume.gain.set_value_at_time(0.12, start)
    volume.gain.exponential_ramp_to_value_at_time(0.001, start + 0.45)
    tone.connect(volume)
    volume.connect(context.destination)
    tone.start(start)
    tone.stop(start + 0.45)
  }
}
