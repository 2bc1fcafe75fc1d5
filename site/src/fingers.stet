// Tells a finger that sets a slider from one that scrolls the page.
import browser
import vectors { Vec2, vec2 }

// In pixels. Until a finger has gone this far, there's no telling which way it's going.
const least_slide = 10.0

// A browser moves a slider as soon as a finger lands on it, before it knows whether that finger
// will scroll. So the setting waits in `tapped`, and only counts if the touch ends as a tap.
//
// A finger is `straying` once it has gone up or down, or if it landed on a page that was moving. It
// can't tap any more, but it may still go on to slide.
pub type Finger =
  | off
  | tapping(landing: Vec2<F64>, tapped: Int?)
  | straying(landing: Vec2<F64>)
  | sliding
  | scrolling

fn touch_event(handle: EventHandle) -> TouchEvent? {
  (try browser.event_of(handle)).as<TouchEvent>()
}

fn place_of(event: TouchEvent) -> Vec2<F64>? {
  event.target_touches.first().map(touch => vec2(touch.client_x, touch.client_y))
}

// A browser won't let a touch be cancelled while the page is scrolling, or gliding after a flick.
pub fn is_scrolling(handle: EventHandle) -> Bool { browser.event_of(handle)?.cancelable == false }

pub fn Finger.land(edit self, handle: EventHandle) {
  landing = place_of(touch_event(handle) else return) else return
  if self is not :off { return }
  self = if is_scrolling(handle) { :straying(landing) } else { :tapping(landing, none) }
}

pub fn Finger.move(edit self, handle: EventHandle) {
  landing = match self {
    :tapping(place, _) | :straying(place) => place
    :off | :sliding | :scrolling => return
  }

  travel = (place_of(touch_event(handle) else return) else return) - landing
  if travel.length() < least_slide { return }
  is_sideways = travel.x.abs() > travel.y.abs() and not is_scrolling(handle)
  self = if is_sideways { :sliding } else { :straying(landing) }
}

// The browser has taken the touch over.
pub fn Finger.lose(edit self) {
  if self is not :off { self = :scrolling }
}

// Whether a move of the slider counts at once, as one by the mouse or the keys always does.
pub fn Finger.sets_at_once(self) -> Bool { self is :off | :sliding }

// Keeps a setting that doesn't count yet, in case the touch ends as a tap.
pub fn Finger.put_off(edit self, setting: Int) {
  if self is :tapping(landing, _) { self = :tapping(landing, setting) }
}

// This returns the setting that was tapped, if the touch was a tap.
pub fn Finger.lift(edit self, handle: EventHandle) -> Int? {
  if touch_event(handle) is some(event) and not event.target_touches.is_empty() { return none }
  :tapping(_, tapped) = replace(edit self, :off) else return none
  if is_scrolling(handle) { none } else { tapped }
}
