// What has been measured so far in this performance.
import ./rules/performance { Mark, marks_per_second }
import ./theatre
import ./wording

// The chart has a point for every eighth mark, which is several to a bounce.
const marks_per_point = 8

pub view Swings() {
  live swings = theatre.performance.audience.swings

  <dl class="figures">
    <div><dt>"Swings"</dt><dd>{@swings.size}</dd></div>
    <div><dt>"Latest line"</dt><dd>{wording.degrees(@swings.last()?.heading)}</dd></div>
    <div><dt>"Last step"</dt><dd>{wording.step(theatre.performance.last_step())}</dd></div>
  </dl>
}

// The part of the energy that was in the pull, from 0 to 100.
fn percent(energy: F64) -> F64 {
  first = theatre.performance.first_energy
  if first < 1e-9 { 0.0 } else { (energy / first * 100.0).clamp(0.0, 100.0) }
}

// The outline of the area under a line, on a chart that's in seconds across and percent up.
fn area(energy_of: fn(Mark) -> F64) -> Text {
  trail = theatre.performance.trail
  var points = "0,100", seconds = 0.0
  for index in 0..trail.size by marks_per_point {
    seconds = (F64(index) / F64(marks_per_second)).round_to(2)
    points.add(" {seconds},{(100.0 - percent(energy_of(trail[index]))).round_to(1)}")
  }

  "{points} {seconds},100"
}

pub view Energy() {
  live watch = theatre.performance.watch
  live left = percent(@watch.energy()).round()
  live sway = min(percent(@watch.sway_energy()).round(), @left)
  live air = if percent(theatre.performance.first_energy) == 0.0 { 0.0 } else { 100.0 - @left }

  <figure class="energy">
    <h2>"Where the energy is"</h2>
    <svg
      viewBox="0 0 {theatre.act.seconds} 100"
      preserveAspectRatio="none"
      role="img"
      aria-label="The energy over time, split between bounce and sway"
    >
      <polygon class="bounce" points={area(mark => mark.energy)}/>
      <polygon class="sway" points={area(mark => mark.sway_energy)}/>
    </svg>
    <div class="axis" aria-hidden="true">
      <span>"0"</span><span>"{theatre.act.seconds} s"</span>
    </div>
    <dl class="figures">
      <div class="bounce"><dt>"Bounce"</dt><dd>"{(@left - @sway).to_fixed(0)}%"</dd></div>
      <div class="sway"><dt>"Sway"</dt><dd>"{@sway.to_fixed(0)}%"</dd></div>
      <div class="air"><dt>"Lost to air"</dt><dd>"{@air.to_fixed(0)}%"</dd></div>
    </dl>
  </figure>
}
