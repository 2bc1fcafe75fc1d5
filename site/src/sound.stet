// A music box, which plays a note for each swing and a low chord as someone drops off.
import browser
import icons { Icon }
import ./rules/gauge { Heading }
import ./theatre

// A pentatonic scale in hertz, so that the arms of any star sound well together.
const scale = [440.0, 523.25, 587.33, 659.25, 783.99, 880.0]
const lullaby_chord = [110.0, 164.81, 261.63]

var is_on = false

// A browser allows sound only after a click, so this is made when it's first turned on.
var audio: AudioContext? = none

live swing_count = theatre.performance.audience.swings.size
live sleepers = theatre.performance.sleepers()

// Each line has its own note, so a step can be heard.
fn note_for(heading: Heading) -> F64 { scale[heading * scale.size / 180] }

task play_swings {
  restart on @swing_count

  if theatre.performance.audience.swings.last() is some(swing) {
    ring(note_for(swing.heading), 1.4)
  }
}

task play_sleepers {
  restart on @sleepers

  if @sleepers > 0 {
    for frequency in lullaby_chord { ring(frequency, 3.0) }
  }
}

fn ring(frequency: F64, seconds: F64) {
  if not @is_on { return }
  context = @audio else return
  now = context.current_time
  tone = OscillatorNode(context, frequency: frequency, type: :triangle)
  volume = GainNode(context, gain: 0.0)
  volume.gain.set_value_at_time(0.0, now)
  volume.gain.linear_ramp_to_value_at_time(0.1, now + 0.02)
  volume.gain.exponential_ramp_to_value_at_time(0.001, now + seconds)
  tone.connect(volume)
  volume.connect(context.destination)
  tone.start(now)
  tone.stop(now + seconds)
}

fn toggle() {
  if @audio is none and window.supports("AudioContext") { @audio = AudioContext() }
  @is_on = not @is_on
  ring(scale[0], 0.6)
}

pub view Switch() {
  <button class="ghost icon" aria-label="Sound" aria-pressed={@is_on} on.click={toggle()}>
    <Icon name={if @is_on { icons.volume_2 } else { icons.volume_x }}/>
  </button>
}
