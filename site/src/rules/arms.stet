// Finds the arms of the trail, by how far out each half swing goes, and the steps between them.
//
// `lines` has one item for each finished arm in turn, which is none if it has no counted swing.
import ./gauge { Heading, Swing, Tip, turn }

// `last_tip` is how many meters from the middle the tip that finished it was.
pub data Arm { widest: Swing?, last_tip: F64 }

pub fn Arm.line(self) -> Heading? { @widest?.heading }

// A clean arm comes back in to a third of its reach, or nearer. Any other gives none.
pub fn Arm.clean_line(self) -> Heading? {
  claim match @widest {
    some(swing) if @last_tip <= F64(swing.reach) / 3000.0 => result == swing.heading
    else => result is none
  }

  swing = try @widest

  // One division turns millimeters into a third in meters, so exactly a third isn't lost to
  // rounding.
  if @last_tip <= F64(swing.reach) / 3000.0 { swing.heading } else { none }
}

// Each time that the bounce turns into a swing, the tips move out and then back in. That's one arm,
// and its line is that of its widest swing, if it has any. This leaves out the unfinished arm.
pub fn finished(tips: [Tip]) -> List<Arm> {
  var arms = List<Arm>(), widest: Swing? = none
  for i, tip in tips {
    // An arm's end only shows one half later, so a swing that's counted then is in the next arm.
    if i >= 2
        and tips[i - 2].distance > tips[i - 1].distance
        and tips[i - 1].distance < tip.distance {
      arms.push(Arm { widest: widest.take(), last_tip: tips[i - 1].distance })
    }

    swing = tip.swing else continue
    if widest is some(earlier) and earlier.reach >= swing.reach { continue }
    widest = swing
  }

  arms
}

// The turn between the latest two arms in a row that have lines, in degrees counterclockwise.
pub fn last_step(lines: [Heading?]) -> Int? {
  claim (result is none) == every i in 1..lines.size { not ends_step(lines, i) }
  claim every i in 1..lines.size {
    is_latest = every later in i + 1..lines.size { not ends_step(lines, later) }
    if is_latest and (lines[i - 1], lines[i]) is (some(from), some(to)) { result == turn(from, to) }
  }

  for i in reverse 1..lines.size {
    if (lines[i - 1], lines[i]) is (some(from), some(to)) { return turn(from, to) }
  }

  none
}

// The sizes of the smallest and largest steps, in degrees.
pub data StepRange { least: Int, greatest: Int }

// This takes every turn between two arms in a row that have lines, whichever way it went.
pub fn step_range(lines: [Heading?]) -> StepRange? {
  claim (result is none) == every i in 1..lines.size { not ends_step(lines, i) }

  // No step is outside the range, and each of its ends is a step that was taken.
  claim if result is some(range) {
    every i in 1..lines.size {
      if step_size(lines, i) is some(size) { range.least <= size <= range.greatest }
    }
  }

  claim if result is some(range) {
    (any i in 1..lines.size { step_size(lines, i) == range.least })
      and any i in 1..lines.size { step_size(lines, i) == range.greatest }
  }

  var sizes = List<Int>()
  for i in 1..lines.size {
    invariant every arm in 1..i {
      if step_size(lines, arm) is some(size) { sizes.has(size) }
    }

    invariant every size in sizes {
      any arm in 1..i { step_size(lines, arm) == size }
    }

    if (lines[i - 1], lines[i]) is (some(from), some(to)) { sizes.push(turn(from, to).abs()) }
  }

  StepRange { least: try sizes.min(), greatest: try sizes.max() }
}

spec fn step_size(lines: [Heading?], arm: Int) -> Int? {
  (some(some(from)), some(some(to))) = (lines.get(arm - 1), lines.get(arm)) else return none
  min((to - from).abs(), 180 - (to - from).abs())
}

spec fn ends_step(lines: [Heading?], arm: Int) -> Bool {
  lines.get(arm - 1) is some(some(_)) and lines.get(arm) is some(some(_))
}
