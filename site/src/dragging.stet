// Pulling the watch with a mouse or a finger.
import vectors { Vec2, vec2 }
import ./picture/camera { Lens }
import ./rules/pull { Pull }
import ./theatre

// These are in pixels. The reach is generous, since the watch may be moving.
const reach = 60.0
const least_drag = 4.0

data Grip {
  pointer: Int,
  pressed_at: Vec2<F64>,
  offset_to_watch: Vec2<F64>,
  pull_before: Pull,
  was_held: Bool,
  has_moved: Bool = false,
}

var grip: Grip? = none
var is_within_reach = false

pub live is_dragging = @grip is not none
pub live can_grab = @is_within_reach and not @is_dragging

fn point_of(event: PointerEvent) -> Vec2<F64> { vec2(event.x, event.y) }

fn offset_to_watch(event: PointerEvent, lens: Lens) -> Vec2<F64> {
  lens.project(theatre.shown_watch) - point_of(event)
}

pub fn press(event: PointerEvent, lens: Lens) {
  offset = offset_to_watch(event, lens)
  if event.button != 0 or offset.length() > reach { return }
  if @grip is some(grip) and grip.pointer != event.id { return }
  @grip = Grip {
    pointer: event.id,
    pressed_at: point_of(event),
    offset_to_watch: offset,
    pull_before: theatre.pull,
    was_held: theatre.is_held,
  }

  theatre.hold()
}

pub fn move(event: PointerEvent, lens: Lens) {
  @is_within_reach = offset_to_watch(event, lens).length() <= reach
  if edit @grip is some(grip) and grip.pointer == event.id {
    if (point_of(event) - grip.pressed_at).length() >= least_drag { grip.has_moved = true }
    if not grip.has_moved { return }
    place = lens.place_under(point_of(event) + grip.offset_to_watch, grip.pull_before.position())
    theatre.set_pull(grip.pull_before.moved_to(place))
  }
}

// A drag ends by letting go. A tap lets go of a watch that was held, and only catches any other.
pub fn lift(event: PointerEvent) {
  if @grip is some(grip) and grip.pointer == event.id {
    if grip.has_moved or grip.was_held { theatre.let_go() }
    @grip = none
  }
}

pub fn lose(event: PointerEvent) {
  if @grip?.pointer == event.id { cancel() }
}

// Puts the pull back as it was before the drag.
pub fn cancel() {
  if @grip.take() is some(ended) { theatre.set_pull(ended.pull_before) }
}
