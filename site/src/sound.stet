// A music box, which plays a note for each swing and a low chord as someone drops off.
import icons { Icon }
import ./rules/gauge { Heading }
import ./speaker { Speaker }
import ./theatre

// A pentatonic scale in hertz, so that the arms of any star sound well together.
const scale = [440.0, 523.25, 587.33, 659.25, 783.99, 880.0]
const lullaby_chord = [110.0, 164.81, 261.63]

var is_on = false

// How many of this try's swings have had their turn to ring, even if the sound was off.
var swings_rung = 0

live swing_count = theatre.performance.audience.swings.size
live sleepers = theatre.performance.sleepers()

// Each line has its own note, so a step can be heard.
fn note_for(heading: Heading) -> F64 { scale[heading * scale.size / 180] }

task play_swings {
  restart on @swing_count

  // A slow frame can hold more than one swing.
  for i in @swings_rung..@swing_count {
    ring(note_for(theatre.performance.audience.swings[i].heading), 1.4)
  }

  @swings_rung = @swing_count
}

task play_sleepers {
  restart on @sleepers

  if @sleepers > 0 {
    for frequency in lullaby_chord { ring(frequency, 3.0) }
  }
}

fn ring(frequency: F64, seconds: F64) {
  if not @is_on { return }
  Speaker.play(frequency, seconds)
}

fn toggle() {
  @is_on = not @is_on
  ring(scale[0], 0.6)
}

pub view Switch() {
  <button class="ghost icon" aria-label="Sound" aria-pressed={@is_on} on.click={toggle()}>
    <Icon name={if @is_on { icons.volume_2 } else { icons.volume_x }}/>
  </button>
}
