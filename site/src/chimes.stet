// Glassy notes, which are off until they're asked for.
import browser

const seconds_apart = 0.09
const seconds_ringing = 1.4

// The notes are in hertz, and are played one after another.
pub port Speaker {
  play(notes: [Int])
}

pub var is_on = false

pub fn toggle() {
  @is_on = not @is_on
  ring([784, 1047])
}

pub fn ring(notes: [Int]) {
  if @is_on and not notes.is_empty() { Speaker.play(notes) }
}

pub data WebAudio {}

pub WebAudio is Speaker {
  fn play(self, notes: [Int]) { strike_each(notes) }
}

// A browser allows sound only after a click, so this is made for the notes that the switch rings.
var audio: AudioContext? = none

fn strike_each(notes: [Int]) {
  if @audio is none and window.supports("AudioContext") { @audio = AudioContext() }
  context = @audio else return
  for i, hertz in notes {
    strike(context, F64(hertz), context.current_time + F64(i) * seconds_apart)
  }
}

fn strike(context: AudioContext, frequency: F64, start: F64) {
  tone = OscillatorNode(context, frequency: frequency, type: :sine)
  volume = GainNode(context)
  volume.gain.set_value_at_time(0.14, start)
  volume.gain.exponential_ramp_to_value_at_time(0.001, start + seconds_ringing)
  tone.connect(volume)
  volume.connect(context.destination)
  tone.start(start)
  tone.stop(start + seconds_ringing)
}
