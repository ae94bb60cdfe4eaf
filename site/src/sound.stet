// A soft note for each day, and a chime for each tool.
import browser
import storage

const pentatonic = [261.63, 293.66, 329.63, 392.0, 440.0]

live switch = storage.slot("seedling-in-orbit.sound", true)

pub live is_on = @switch.value

// A browser allows sound only after a click or a key press, so this is made for the first note.
var audio: AudioContext? = none

pub fn toggle() { @switch.set(not @is_on) }

pub fn day(number: Int) {
  ring(pentatonic[number.floor_mod(pentatonic.size)], 0.0, 0.05)
}

pub fn chime() {
  for i, frequency in [523.25, 659.25, 783.99, 1046.5] { ring(frequency, F64(i) * 0.09, 0.08) }
}

fn ring(frequency: F64, delay: F64, loudness: F64) {
  if not @is_on { return }
  Speaker.play(frequency, delay, loudness)
}

// It's a port so that a test can listen.
pub port Speaker {
  play(frequency: F64, delay: F64, loudness: F64)
}

pub data WebAudio {}

pub WebAudio is Speaker {
  fn play(self, frequency: F64, delay: F64, loudness: F64) { play_tone(frequency, delay, loudness) }
}

fn play_tone(frequency: F64, delay: F64, loudness: F64) {
  if @audio is none and window.supports("AudioContext") { @audio = AudioContext() }
  context = @audio else return

  start = context.current_time + delay
  volume = GainNode(context)
  volume.gain.set_value_at_time(0.0001, start)
  volume.gain.exponential_ramp_to_value_at_time(loudness, start + 0.02)
  volume.gain.exponential_ramp_to_value_at_time(0.0001, start + 1.4)
  volume.connect(context.destination)

  tone = OscillatorNode(context, frequency: frequency, type: :sine)
  tone.connect(volume)
  tone.start(start)
  tone.stop(start + 1.4)
}
