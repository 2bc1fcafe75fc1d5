// The sliders for the watch, the pull and the air, and the meter that shows the tuning.
import ./fingers { Finger }
import ./rules/ends { Ends }
import ./rules/pull {
  Aside, Bearing, Down, Pull, Twist, aside_ends, bearing_ends, down_ends, twist_ends,
}
import ./rules/tuning {
  ChainMillimeters, Grams, Stiffness, Tuning, length_ends, stiffness_ends, weight_ends,
}
import ./rules/watch { Air, air_ends }
import ./theatre
import ./wording { centimeters }

// The ends of the meter, in bounces for each swing.
const meter_low = 1.0
const meter_high = 3.0

pub view TuningControls() {
  live tuning = theatre.tuning

  <fieldset>
    <legend>"The watch and chain"</legend>
    <Meter/>
    <Slider
      label="Weight"
      shown="{@tuning.weight} g"
      setting={@tuning.weight}
      ends={weight_ends}
      is_fixed={theatre.act.has_fixed_weight()}
      on.slide={theatre.tune(Tuning { ..@tuning, weight: Grams(value) })}
    />
    <Slider
      label="Chain length"
      shown={centimeters(@tuning.length)}
      setting={@tuning.length}
      ends={length_ends}
      on.slide={theatre.tune(Tuning { ..@tuning, length: ChainMillimeters(value) })}
    />
    <Slider
      label="Stiffness"
      shown="{@tuning.spring_rate().to_fixed(1)} N/m"
      setting={@tuning.stiffness}
      ends={stiffness_ends}
      on.slide={theatre.tune(Tuning { ..@tuning, stiffness: Stiffness(value) })}
    />
  </fieldset>
}

pub view PullControls() {
  live pull = theatre.pull

  <fieldset>
    <legend>"The pull"</legend>
    <Slider
      label="Down"
      shown={centimeters(@pull.down)}
      setting={@pull.down}
      ends={down_ends}
      on.slide={theatre.set_pull(Pull { ..@pull, down: Down(value) })}
    />
    <Slider
      label="Aside"
      shown={centimeters(@pull.aside)}
      setting={@pull.aside}
      ends={aside_ends}
      on.slide={theatre.set_pull(Pull { ..@pull, aside: Aside(value) })}
    />
    <Slider
      label="Direction"
      shown="{@pull.bearing}°"
      setting={@pull.bearing}
      ends={bearing_ends}
      on.slide={theatre.set_pull(Pull { ..@pull, bearing: Bearing(value) })}
    />
    <Slider
      label="Twist"
      shown="{@pull.twist}%"
      setting={@pull.twist}
      ends={twist_ends}
      on.slide={theatre.set_pull(Pull { ..@pull, twist: Twist(value) })}
    />
    if theatre.act.has_air_slider() {
      <Slider
        label="Air"
        shown={wording.percentage(theatre.air)}
        setting={theatre.air}
        ends={air_ends}
        on.slide={theatre.set_air(Air(value))}
      />
    }
  </fieldset>
}

view Slider(
  label: Str,
  shown: Str,
  setting: Int,
  ends: Ends,
  is_fixed: Bool = false,
  on.slide: Int,
) {
  var finger = Finger.off

  <label class="slider">
    <span>{label}</span>
    <input
      type="range"
      aria-label={label}
      aria-valuetext={shown}
      min={ends.low}
      max={ends.high}
      value={setting}
      disabled={is_fixed}
      on.input={if @finger.sets_at_once() { on.slide(value) } else { @finger.put_off(value) }}
      on.touchstart={@finger.land(event.handle)}
      on.touchmove={@finger.move(event.handle)}
      on.pointercancel={@finger.lose()}
      on.touchcancel={@finger = :off}
      on.touchend={if @finger.lift(event.handle) is some(tapped) { on.slide(tapped) }}
    />
    <span class="shown">{shown}</span>
  </label>
}

view Meter() {
  live bounces = theatre.tuning.bounces_per_swing()
  live needle = ((@bounces - meter_low) / (meter_high - meter_low)).clamp(0.0, 1.0)

  <div class="meter" class.in-tune={theatre.tuning.pitch() == :in_tune}>
    <p><b>{wording.hundredths(theatre.tuning.reading())}</b>" bounces a swing"</p>
    <div class="scale" aria-hidden="true">
      <span>"1"</span>
      <span>"2"</span>
      <span>"3"</span>
      <i style.left="{(@needle * 100.0).round_to(1)}%"></i>
    </div>
    <small>{wording.tuning_advice(theatre.tuning.pitch(), theatre.act)}</small>
  </div>
}
