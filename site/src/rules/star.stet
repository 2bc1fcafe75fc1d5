// Finds the arms of the star among the measured swings.
import ./gauge { Heading, Swing, turn }

// Swings that differ by more degrees than this can't be in the same arm.
const widest_arm = 12

// Each time that the bounce turns into a swing, the swings grow and then shrink. That's one arm,
// and its line is that of its widest swing.
pub fn arms(swings: [Swing]) -> List<Heading> {
  var headings = List<Heading>()
  for i, swing in swings {
    is_shrinking =
      i > 0 and are_in_line(swings[i - 1], swing) and swings[i - 1].reach >= swing.reach
    is_growing =
      swings.get(i + 1) is some(next) and are_in_line(swing, next) and next.reach > swing.reach
    if not is_shrinking and not is_growing { headings.push(swing.heading) }
  }

  headings
}

fn are_in_line(one: Swing, other: Swing) -> Bool {
  turn(one.heading, other.heading).abs() <= widest_arm
}

// How far the swing stepped to reach its latest arm, in degrees counterclockwise.
pub fn last_step(swings: [Swing]) -> Int? {
  headings = arms(swings)
  if headings.size < 2 { return none }
  turn(headings[headings.size - 2], headings[headings.size - 1])
}
