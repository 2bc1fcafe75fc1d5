// Measures swings from the path that the watch takes, as seen from above.
import vectors { Vec2 }

// A swing has to reach this many millimeters from the middle, on both sides, to be seen as one.
pub const least_reach = 70

// The line of a swing, in degrees from the right of the stage. A swing goes both ways along its
// line, so 180 is the same as 0.
pub type Heading = Int where 0 <= it < 180

// One whole trip, out to one side and out to the other. `reach` is in millimeters.
pub data Swing { heading: Heading, reach: Int }

pub type Gauge {
  // The farthest that the watch has been on the side where it is now.
  tip: Vec2<F64> = Vec2.zero(),

  // The tip on the other side, if that was the first half of a swing.
  first_tip: Vec2<F64>? = none,
}
  claim if @first_tip is some(first) { first.length() * 1000.0 >= 70.0 }

// The watch is past the middle once it's more than a quarter turn round from the tip.
spec fn is_past_middle(place: Vec2<F64>, tip: Vec2<F64>) -> Bool { not (place.dot(tip) >= 0.0) }

// Half of a swing goes out 70 millimeters or more, and passes the middle at most half as far out.
spec fn ends_half(place: Vec2<F64>, tip: Vec2<F64>) -> Bool {
  is_past_middle(place, tip)
    and tip.length() * 1000.0 >= 70.0
    and place.length() <= tip.length() / 2.0
}

pub fn Gauge.new() -> Gauge {
  claim result.first_tip is none and identical(result.tip, Vec2.zero())

  Gauge {}
}

// Call this with each place on the path. It returns a swing as the watch finishes one.
pub fn Gauge.follow(edit self, place: Vec2<F64>) -> Swing? {
  // Two halves in a row make a swing, which runs from one tip to the other. Nothing else does.
  claim match old @first_tip {
    some(first) if ends_half(place, old @tip) => result == some(swing_between(first, old @tip))
    else => result is none
  }

  // A first half is kept until the watch next passes the middle, and no half counts twice.
  spec is_first_half = ends_half(place, old @tip) and result is none
  claim if is_past_middle(place, old @tip) {
    identical(@first_tip, if is_first_half { some(old @tip) } else { none })
  } else {
    identical(@first_tip, old @first_tip)
  }

  // The tip is the farthest place since the watch passed the middle.
  spec is_new_tip = is_past_middle(place, old @tip) or place.length() > old @tip.length()
  claim identical(@tip, if is_new_tip { place } else { old @tip })

  if place.dot(@tip) >= 0.0 {
    if place.length() > @tip.length() { @tip = place }
    return none
  }

  // The watch has just passed the middle, so that side's tip is final.
  tip = replace(edit @tip, place)
  first_tip = @first_tip.take()
  if not is_half_swing(tip, place) { return none }
  if first_tip is some(first) { return swing_between(first, tip) }
  @first_tip = tip
  none
}

// A path that misses the middle by much is a loop, which runs in no one direction.
fn is_half_swing(tip: Vec2<F64>, passing: Vec2<F64>) -> Bool {
  tip.length() * 1000.0 >= F64(least_reach) and passing.length() <= tip.length() / 2.0
}

fn swing_between(one_tip: Vec2<F64>, other_tip: Vec2<F64>) -> Swing {
  // The reach is half of the way from tip to tip, to the nearest millimeter.
  spec span = (one_tip - other_tip).length()
  claim if 0.0 <= span <= 10.0 { (F64(result.reach) - span * 500.0).abs() <= 0.501 }

  line = one_tip - other_tip
  degrees = line.y.atan2(line.x).to_degrees().round().to_int_clamped(-180, 180)
  reach = (line.length() * 1000.0 / 2.0).round().to_int_clamped()
  Swing { heading: degrees.floor_mod(180), reach }
}

// The shortest turn from one line to another, in degrees counterclockwise.
pub fn turn(from: Heading, to: Heading) -> Int {
  claim -90 < result <= 90
  claim (from + result).floor_mod(180) == to

  90 - (90 + from - to).floor_mod(180)
}

// A watch that keeps near the middle makes no swing, however long it goes on.
pub proof fn a_small_path_has_no_swing(path: [Vec2<F64>]) {
  require every place in path { place.length() <= 0.0699 }
  claim swings_along(path) == 0
  claim gauge_after(path).tip.length() <= 0.0699

  if path.size > 0 { a_small_path_has_no_swing(path[..path.size - 1]) }
}

// Nor does one that circles, and never comes in to half of its greatest distance from the middle.
pub proof fn a_round_path_has_no_swing(path: [Vec2<F64>], farthest: F64) {
  require farthest >= 0.0
  require every place in path { farthest / 2.0 < place.length() <= farthest }
  claim swings_along(path) == 0
  claim gauge_after(path).tip.length() <= farthest

  if path.last() is some(place) {
    earlier = path[..path.size - 1]
    a_round_path_has_no_swing(earlier, farthest)
    prove farthest / 2.0 < place.length() <= farthest
    prove gauge_after(earlier).tip.length() / 2.0 <= farthest / 2.0
    prove not ends_half(place, gauge_after(earlier).tip)
  }
}

spec fn gauge_after(path: [Vec2<F64>]) -> Gauge {
  place = path.last() else return Gauge()
  followed(gauge_after(path[..path.size - 1]), place).0
}

spec fn swings_along(path: [Vec2<F64>]) -> Int {
  place = path.last() else return 0
  earlier = path[..path.size - 1]
  swings_along(earlier) + if followed(gauge_after(earlier), place).1 is none { 0 } else { 1 }
}

// A claim can't call `follow` itself, since that edits its gauge.
pub fn followed(gauge: Gauge, place: Vec2<F64>) -> (Gauge, Swing?) {
  var next = copy gauge
  swing = next.follow(place)
  (next, swing)
}
