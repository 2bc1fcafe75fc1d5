// Measures swings from the path that the watch takes, as seen from above.
import vectors { Vec2 }

// A swing has to reach this many millimeters from the middle, on both sides, to be seen as one.
pub const least_reach = 70

// The line of a swing, in degrees from the right of the stage. A swing goes both ways along its
// line, so 180 is the same as 0.
pub type Heading = Int where 0 <= it < 180

// One whole trip, out to one side and out to the other. `reach` is in millimeters.
pub data Swing { heading: Heading, reach: Int }

pub type Gauge {
  // The farthest that the watch has been on the side where it is now.
  tip: Vec2<F64> = Vec2.zero(),

  // The tip on the other side, if that was the first half of a swing.
  first_tip: Vec2<F64>? = none,
}

pub fn Gauge.new() -> Gauge { Gauge {} }

// Call this with each place on the path. It returns a swing as the watch finishes one.
pub fn Gauge.follow(edit self, place: Vec2<F64>) -> Swing? {
  if place.dot(@tip) >= 0.0 {
    if place.length() > @tip.length() { @tip = place }
    return none
  }

  // The watch has just passed the middle, so that side's tip is final.
  tip = replace(edit @tip, place)
  first_tip = @first_tip.take()
  if not is_half_swing(tip, place) { return none }
  if first_tip is some(first) { return swing_between(first, tip) }
  @first_tip = tip
  none
}

// A path that misses the middle by much is a loop, which runs in no one direction.
fn is_half_swing(tip: Vec2<F64>, passing: Vec2<F64>) -> Bool {
  tip.length() * 1000.0 >= F64(least_reach) and passing.length() <= tip.length() / 2.0
}

fn swing_between(one_tip: Vec2<F64>, other_tip: Vec2<F64>) -> Swing {
  line = one_tip - other_tip
  degrees = line.y.atan2(line.x).to_degrees().round().to_int_clamped(-180, 180)
  reach = (line.length() * 1000.0 / 2.0).round().to_int_clamped()
  Swing { heading: degrees.floor_mod(180), reach }
}

// The shortest turn from one line to another, in degrees counterclockwise.
pub fn turn(from: Heading, to: Heading) -> Int {
  claim -90 < result <= 90
  claim (from + result).floor_mod(180) == to

  90 - (90 + from - to).floor_mod(180)
}
