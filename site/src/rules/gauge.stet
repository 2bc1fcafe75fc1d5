// Measures swings from the path that the watch takes, as seen from above.
import vectors { Vec2 }

// A swing has to reach this many millimeters from the middle, on both sides, to be seen as one.
pub const least_reach = 70

// The line of a swing, in degrees from the right of the stage. A swing goes both ways along its
// line, so 180 is the same as 0.
pub type Heading = Int where 0 <= it < 180

// One whole trip, out to one side and out to the other. `reach` is in millimeters.
pub data Swing { heading: Heading, reach: Int }

// How many meters out a finished half went, and the swing that was counted as it ended.
pub data Tip { distance: F64, swing: Swing? }

// The watch's path on one side of the middle, and the farthest place on it.
type Half { path: List<Vec2<F64>> = [], tip: Vec2<F64> = Vec2.zero() }

pub type Gauge {
  // The side where the watch is now.
  half: Half = Half {},

  // The side before it, if that could be the first half of a swing.
  first_half: Half? = none,

  // There's one for each half so far, whether or not it counted.
  pub readonly tips: List<Tip> = [],
}
  claim if @first_half is some(first) { first.tip.length() * 1000.0 >= 70.0 }

// The watch is past the middle once it's more than a quarter turn round from the tip.
spec fn is_past_middle(place: Vec2<F64>, tip: Vec2<F64>) -> Bool { not (place.dot(tip) >= 0.0) }

// Half of a swing goes out 70 millimeters or more, and passes the middle at most half as far out.
spec fn ends_half(place: Vec2<F64>, tip: Vec2<F64>) -> Bool {
  is_past_middle(place, tip)
    and tip.length() * 1000.0 >= 70.0
    and place.length() <= tip.length() / 2.0
}

pub fn Gauge.new() -> Gauge {
  claim result.first_half is none and result.half.path.is_empty() and result.tips.is_empty()
  claim identical(result.half.tip, Vec2.zero())

  Gauge {}
}

// Call this with each place on the path. It returns a swing as the watch finishes one.
pub fn Gauge.follow(edit self, place: Vec2<F64>) -> Swing? {
  spec tip = old @half.tip

  // Two halves in a row make a swing if they keep to one line, from tip to tip. Nothing else does.
  claim match old @first_half {
    some(first) if ends_half(place, tip) and keep_to_one_line(first, old @half) => {
      result == some(swing_between(first.tip, tip))
    }
    else => result is none
  }

  // A first half is kept until the watch next passes the middle, and no half counts twice.
  spec is_first_half = ends_half(place, tip) and result is none
  claim if is_past_middle(place, tip) {
    identical(@first_half, if is_first_half { some(old @half) } else { none })
  } else {
    identical(@first_half, old @first_half)
  }

  // A half has every place since the watch passed the middle, and its tip is the farthest.
  claim if is_past_middle(place, tip) {
    identical(@half.path, [place]) and identical(@half.tip, place)
  } else {
    identical(@half.path, old @half.path + [place])
      and identical(@half.tip, if place.length() > tip.length() { place } else { tip })
  }

  // Each half leaves its tip as it ends, however small or round it was.
  claim if is_past_middle(place, tip) {
    identical(@tips, old @tips + [Tip { distance: tip.length(), swing: result }])
  } else {
    identical(@tips, old @tips)
  }

  if place.dot(@half.tip) >= 0.0 {
    @half.path.push(place)
    if place.length() > @half.tip.length() { @half.tip = place }
    return none
  }

  // The watch has just passed the middle, so that side is finished.
  half = replace(edit @half, Half { path: [place], tip: place })
  distance = half.tip.length()
  swing = @pair_up(half, place)
  @tips.push(Tip { distance, swing })
  swing
}

// A finished half may end a swing, or else be kept as the start of one.
fn Gauge.pair_up(edit self, take half: Half, passing: Vec2<F64>) -> Swing? {
  first_half = @first_half.take()
  if not is_half_swing(half.tip, passing) { return none }
  if first_half is some(first) and keep_to_one_line(first, half) {
    return swing_between(first.tip, half.tip)
  }

  @first_half = half
  none
}

// A path that misses the middle by much is a loop, which runs in no one direction.
fn is_half_swing(tip: Vec2<F64>, passing: Vec2<F64>) -> Bool {
  tip.length() * 1000.0 >= F64(least_reach) and passing.length() <= tip.length() / 2.0
}

// A path that bends at the middle runs in no one direction either, though each half is narrow.
fn keep_to_one_line(first: Half, second: Half) -> Bool {
  // Along the line, each tip is 70 millimeters out on its own side.
  spec span = first.tip - second.tip
  spec line = span.normalize_or_zero()
  spec is_long = first.tip.dot(line) * 1000.0 >= 70.0 and second.tip.dot(line) * -1000.0 >= 70.0

  // Across it, the watch is never more than a quarter of the swing's length from the middle.
  spec is_narrow = every place in first.path + second.path {
    place.cross(line).abs() <= span.length() / 4.0
  }

  claim result == (is_long and is_narrow)

  between = first.tip - second.tip
  along = between.normalize_or_zero()
  first.tip.dot(along) * 1000.0 >= F64(least_reach)
    and second.tip.dot(along) * -1000.0 >= F64(least_reach)
    and (first.path + second.path).all(place => place.cross(along).abs() <= between.length() / 4.0)
}

fn swing_between(one_tip: Vec2<F64>, other_tip: Vec2<F64>) -> Swing {
  // The reach is half of the way from tip to tip, to the nearest millimeter.
  spec span = (one_tip - other_tip).length()
  claim if 0.0 <= span <= 10.0 { (F64(result.reach) - span * 500.0).abs() <= 0.501 }

  line = one_tip - other_tip
  degrees = line.y.atan2(line.x).to_degrees().round().to_int_clamped(-180, 180)
  reach = (line.length() * 1000.0 / 2.0).round().to_int_clamped()
  Swing { heading: degrees.floor_mod(180), reach }
}

// The shortest turn from one line to another, in degrees counterclockwise.
pub fn turn(from: Heading, to: Heading) -> Int {
  claim -90 < result <= 90
  claim (from + result).floor_mod(180) == to

  90 - (90 + from - to).floor_mod(180)
}

// A gauge keeps places in a list, so a proof about a whole path needs a limit on its size. At 240
// places a second, this is over a century.
const longest_path = 1_000_000_000_000

// A watch that keeps near the middle makes no swing.
pub proof fn a_small_path_has_no_swing(path: [Vec2<F64>]) {
  require path.size <= longest_path
  require every place in path { place.length() <= 0.0699 }
  claim swings_along(path) == 0
  claim gauge_after(path).half.tip.length() <= 0.0699
  claim gauge_after(path).half.path.size <= path.size and gauge_after(path).first_half is none
  claim gauge_after(path).tips.size <= path.size

  if path.size > 0 { a_small_path_has_no_swing(path[..path.size - 1]) }
}

// Nor does one that circles, and never comes in to half of its greatest distance from the middle.
pub proof fn a_round_path_has_no_swing(path: [Vec2<F64>], farthest: F64) {
  require path.size <= longest_path and farthest >= 0.0
  require every place in path { farthest / 2.0 < place.length() <= farthest }
  claim swings_along(path) == 0
  claim gauge_after(path).half.tip.length() <= farthest
  claim gauge_after(path).half.path.size <= path.size and gauge_after(path).first_half is none
  claim gauge_after(path).tips.size <= path.size

  if path.last() is some(place) {
    earlier = path[..path.size - 1]
    a_round_path_has_no_swing(earlier, farthest)
    prove farthest / 2.0 < place.length() <= farthest
    prove gauge_after(earlier).half.tip.length() / 2.0 <= farthest / 2.0

    // The watch never comes in far enough for a half to end.
    prove not ends_half(place, gauge_after(earlier).half.tip)
  }
}

spec fn gauge_after(path: [Vec2<F64>]) -> Gauge {
  place = path.last() else return Gauge()
  followed(gauge_after(path[..path.size - 1]), place).0
}

spec fn swings_along(path: [Vec2<F64>]) -> Int {
  place = path.last() else return 0
  earlier = path[..path.size - 1]
  swings_along(earlier) + if followed(gauge_after(earlier), place).1 is none { 0 } else { 1 }
}

// A claim can't call `follow` itself, since that edits its gauge.
pub fn followed(gauge: Gauge, place: Vec2<F64>) -> (Gauge, Swing?) {
  var next = copy gauge
  swing = next.follow(place)
  (next, swing)
}
