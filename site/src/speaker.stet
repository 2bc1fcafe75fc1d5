// The one way that the page makes a sound. It's a port, so that a test can listen.
import browser

pub port Speaker {
  // Starts a note, which has died away after that many seconds.
  play(frequency: F64, seconds: F64)
}

pub data WebAudio {}

// A browser allows sound only after a click, so this is made for the first note, the switch's own.
var audio: AudioContext? = none

pub WebAudio is Speaker {
  fn play(self, frequency: F64, seconds: F64) { start_note(frequency, seconds) }
}

fn start_note(frequency: F64, seconds: F64) {
  if @audio is none and window.supports("AudioContext") { @audio = AudioContext() }
  context = @audio else return
  now = context.current_time
  tone = OscillatorNode(context, frequency: frequency, type: :triangle)
  volume = GainNode(context, gain: 0.0)
  volume.gain.set_value_at_time(0.0, now)
  volume.gain.linear_ramp_to_value_at_time(0.1, now + 0.02)
  volume.gain.exponential_ramp_to_value_at_time(0.001, now + seconds)
  tone.connect(volume)
  volume.connect(context.destination)
  tone.start(now)
  tone.stop(now + seconds)
}
