// What's happening on stage, and the ways to change it.
import vectors { Vec3 }
import ./best_times
import ./picture/scene { Scene }
import ./rules/acts { Act }
import ./rules/audience { swings_to_sleep }
import ./rules/pace { FrameTime, Pace, frame_time, microseconds_per_second }
import ./rules/performance { Mark, Performance }
import ./rules/pull { Pull }
import ./rules/tuning { Tuning }
import ./rules/watch { Air, usual_air }

// How quickly the picture catches up with a change that the rules make at once.
const easing_seconds = 0.08

pub var act = Act.overture
pub var tuning = Act.overture.first_tuning()
pub var pull = Act.overture.first_pull()
pub var air: Air = usual_air

// While the watch is held, this is the performance that would follow, at its first moment.
pub var performance = Performance(@act, @tuning, @pull, air: @air)

// The overture starts by itself, unless the visitor has asked for less motion.
pub var is_held = Window.matches_media("(prefers-reduced-motion: reduce)")

pub var is_hurried = false

pub live verdict = @performance.verdict()
pub live is_swinging = not @is_held and @verdict is none

live sketch: List<Mark> = if @is_held { @performance.sketch() } else { [] }

pub var shown_watch = @pull.position()
var droops = List.filled(@act.seat_count, 0.0)
var clock = 0.0
var pace = Pace()

// What's played is what the bill and the sliders show, and the heirloom keeps its weight.
tested claim @performance.act == @act and @performance.watch.tuning == @tuning
tested claim @performance.watch.air == @air
tested claim if @act.has_fixed_weight() { @tuning.weight == @act.first_tuning().weight }

// Nothing happens to anyone while the watch is held.
tested claim if @is_held { @performance == Performance(@act, @tuning, @pull, air: @air) }

// The scene is lent and not returned, which saves copying the trail at every frame.
pub fn lend_scene(paint: fn(Scene)) {
  paint(Scene {
    performance: @performance,
    sketch: @sketch,
    watch: @shown_watch,
    droops: @droops,
    clock: @clock,
  })
}

// Takes the watch back to where it was pulled to, which wakes everyone.
pub fn hold() {
  @is_held = true
  @performance = Performance(@act, @tuning, @pull, air: @air)
}

pub fn let_go() {
  hold()
  @is_held = false
}

pub fn choose(wanted: Act) {
  if wanted.versions().has(@act) { return }
  seat_house(wanted)
  reset()
}

// Another request keeps the sliders as they are.
pub fn pick_request(wanted: Act) {
  if wanted == @act { return }
  seat_house(wanted)
  hold()
}

fn seat_house(wanted: Act) {
  @act = wanted
  @droops = List.filled(wanted.seat_count, 0.0)
}

pub fn reset() {
  @air = usual_air
  set_up(@act.first_tuning(), @act.first_pull())
}

pub fn set_up(wanted_tuning: Tuning, wanted_pull: Pull) {
  @tuning = wanted_tuning
  @pull = wanted_pull
  hold()
}

pub fn toggle_hurry() { @is_hurried = not @is_hurried }

pub fn tune(wanted: Tuning) {
  @tuning = wanted
  hold()
}

pub fn set_pull(wanted: Pull) {
  @pull = wanted
  hold()
}

pub fn set_air(wanted: Air) {
  @air = wanted
  hold()
}

task keep_time {
  var last_frame = await Window.next_frame()
  loop {
    now = await Window.next_frame()
    frame = frame_time(now - last_frame)
    last_frame = now
    if @is_swinging { play(frame) }
    ease(F64(frame) / F64(microseconds_per_second))
  }
}

fn play(frame: FrameTime) {
  @performance.advance(@pace.ticks_in(frame, @is_hurried))
  if @performance.verdict() == some(:ovation) { best_times.record_ovation(@performance) }
}

// Once the verdict is in, the hypnotist stills the watch.
fn ease(seconds: F64) {
  share = 1.0 - (-seconds / easing_seconds).exp()
  place = if @verdict is none { @performance.watch.position } else { Vec3.zero() }
  @shown_watch = if @is_swinging { place } else { @shown_watch.mix(place, share) }
  @clock += seconds
  for index, volunteer in @performance.audience.volunteers {
    @droops[index] += (F64(volunteer.drowsiness) / F64(swings_to_sleep) - @droops[index]) * share
  }
}
