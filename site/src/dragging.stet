// Pulling the watch with a mouse or a finger.
import vectors { Vec2, vec2 }
import ./fingers
import ./picture/camera { Lens }
import ./rules/pull { Pull }
import ./theatre

// These are in pixels. The reach is generous, since the watch may be moving.
const reach = 60.0
const least_drag = 4.0

data Grip {
  pointer: Int,
  pressed_at: Vec2<F64>,
  offset_to_watch: Vec2<F64>,
  pull_before: Pull,
  pull_made: Pull,
  was_held: Bool,
  has_moved: Bool = false,
}

var grip: Grip? = none
var is_within_reach = false

pub live is_dragging = @grip is not none
pub live can_grab = @is_within_reach and not @is_dragging

// The button can let go of the watch while a pointer still has hold of it.
task end_drag_on_letting_go {
  restart on theatre.is_held

  if not theatre.is_held { @grip = none }
}

// If another control has set the pull during the drag, the drag goes on from that.
fn starting_pull(grip: Grip) -> Pull {
  if theatre.pull == grip.pull_made { grip.pull_before } else { theatre.pull }
}

fn point_of(event: PointerEvent) -> Vec2<F64> { vec2(event.x, event.y) }

fn offset_to_watch(event: PointerEvent, lens: Lens) -> Vec2<F64> {
  lens.project(theatre.shown_watch) - point_of(event)
}

pub fn press(event: PointerEvent, lens: Lens) {
  offset = offset_to_watch(event, lens)
  if event.button != 0 or offset.length() > reach { return }
  if @grip is some(grip) and grip.pointer != event.id { return }
  @grip = Grip {
    pointer: event.id,
    pressed_at: point_of(event),
    offset_to_watch: offset,
    pull_before: theatre.pull,
    pull_made: theatre.pull,
    was_held: theatre.is_held,
  }

  // A finger may turn out to be scrolling, which `touch` hears next.
  if not event.touch { theatre.hold() }
}

// A finger on the watch mustn't scroll the page, and one that can't be kept from it has no grip.
pub fn touch(event: BasicEvent) {
  if not @is_dragging { return }
  if fingers.is_scrolling(event.handle) {
    @grip = none
    return
  }

  event.prevent_default()
  theatre.hold()
}

pub fn move(event: PointerEvent, lens: Lens) {
  @is_within_reach = offset_to_watch(event, lens).length() <= reach
  if edit @grip is some(grip) and grip.pointer == event.id {
    if (point_of(event) - grip.pressed_at).length() >= least_drag { grip.has_moved = true }
    if not grip.has_moved { return }
    grip.pull_before = starting_pull(grip)
    place = lens.place_under(point_of(event) + grip.offset_to_watch, grip.pull_before.position())
    grip.pull_made = grip.pull_before.moved_to(place)
    theatre.set_pull(grip.pull_made)
  }
}

// A drag ends by letting go. A tap lets go of a watch that was held, and only catches any other.
pub fn lift(event: PointerEvent) {
  if @grip is some(grip) and grip.pointer == event.id {
    if grip.has_moved or grip.was_held { theatre.let_go() }
    @grip = none
  }
}

pub fn lose(event: PointerEvent) {
  if @grip?.pointer == event.id { cancel() }
}

// Takes back what the drag did to the pull.
pub fn cancel() {
  if @grip.take() is some(ended) { theatre.set_pull(starting_pull(ended)) }
}
