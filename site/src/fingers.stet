// Tells a finger that sets a slider from one that scrolls the page.
import browser
import vectors { Vec2, vec2 }

// In pixels. Until a finger has gone this far, there's no telling which way it's going.
const least_slide = 10.0

// A browser moves a slider as soon as a finger lands on it, before it knows whether that finger
// will scroll. So the setting waits in `tapped`, and only counts if the touch ends as a tap.
pub type Finger =
  | off
  | undecided(landing: Vec2<F64>, may_tap: Bool, tapped: Int?)
  | sliding
  | scrolling

fn touch_event(handle: EventHandle) -> TouchEvent? {
  (try browser.event_of(handle)).as<TouchEvent>()
}

fn place_of(event: TouchEvent) -> Vec2<F64>? {
  event.target_touches.first().map(touch => vec2(touch.client_x, touch.client_y))
}

// A browser won't let a touch be cancelled while the page is scrolling, or gliding after a flick.
pub fn is_scrolling(handle: EventHandle) -> Bool { browser.event_of(handle)?.cancelable == false }

pub fn Finger.land(edit self, handle: EventHandle) {
  landing = place_of(touch_event(handle) else return) else return
  if self is :off { self = :undecided(landing, not is_scrolling(handle), none) }
}

pub fn Finger.move(edit self, handle: EventHandle) {
  :undecided(landing, _, _) = self else return
  travel = (place_of(touch_event(handle) else return) else return) - landing
  if travel.length() < least_slide { return }
  is_sideways = travel.x.abs() > travel.y.abs() and not is_scrolling(handle)
  self = if is_sideways { :sliding } else { :undecided(landing, false, none) }
}

// The browser has taken the touch over.
pub fn Finger.lose(edit self) {
  if self is not :off { self = :scrolling }
}

// The slider has moved to `setting`. This returns whether that counts yet.
pub fn Finger.allows(edit self, setting: Int) -> Bool {
  if self is :undecided(landing, may_tap, _) { self = :undecided(landing, may_tap, setting) }
  self is :off | :sliding
}

// This returns the setting that was tapped, if the touch was a tap.
pub fn Finger.lift(edit self, handle: EventHandle) -> Int? {
  if touch_event(handle) is some(event) and not event.target_touches.is_empty() { return none }
  :undecided(_, true, tapped) = replace(edit self, :off) else return none
  if is_scrolling(handle) { none } else { tapped }
}
