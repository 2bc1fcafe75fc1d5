// A half that went this many millimeters out, and finished no swing.
fn half(distance: Int) -> Tip { Tip { distance: F64(distance) / 1000.0, swing: none } }

// One that finished a swing along that line, which reached as far as it did.
fn swing(distance: Int, heading: Heading) -> Tip {
  Tip { ..half(distance), swing: Swing { heading, reach: distance } }
}

fn lines(tips: [Tip]) -> List<Heading?> { finished(tips).map(arm => arm.line()) }

fn clean_lines(tips: [Tip]) -> List<Heading?> { finished(tips).map(arm => arm.clean_line()) }

test "each arm takes the line of its widest swing, however far apart its swings are" {
  first = [swing(90, 30), swing(160, 10), swing(120, 170), half(20)]
  second = [swing(80, 156), swing(150, 154), swing(110, 153), half(30), half(40)]
  expect lines(first[..] + second) == [some(10), some(154)]
}

test "of two swings with the same reach, the earlier gives the line" {
  expect lines([swing(120, 5), half(130), swing(120, 9), half(20), half(30)]) == [some(5)]
}

test "an arm isn't finished until the half after its nearest tip has ended" {
  expect lines([swing(90, 40), half(20)]).is_empty()
  expect lines([swing(90, 40), half(20), half(21)]) == [some(40)]
}

test "a swing that ends with the nearest tip is in the old arm, and one just after is in the new" {
  expect lines([half(100), swing(80, 40), half(90)]) == [some(40)]
  expect lines([half(100), half(80), swing(90, 40), half(20), half(30)]) == [none, some(40)]
}

test "a tip has to be nearer than both of its neighbors, so the first ends no arm, nor does a tie" {
  expect lines([half(20), swing(90, 40), half(100)]).is_empty()
  expect lines([swing(90, 40), half(20), half(20), half(90)]).is_empty()
}

test "a plain swing that dies away never finishes its arm" {
  expect lines([half(121), swing(120, 30), half(119), swing(118, 30)]).is_empty()
}

test "an arm that ends at exactly a third of its reach is clean, and a hair farther isn't" {
  for third in 24..=100 {
    (out, end) = (swing(3 * third, 40), half(third))
    expect clean_lines([out, end, half(200)]) == [some(40)]
    expect clean_lines([out, Tip { ..end, distance: end.distance + 1e-9 }, half(200)]) == [none]
  }
}

test "an arm is judged by its greatest counted reach, and by the tip that finishes it" {
  expect clean_lines([swing(90, 30), swing(150, 40), swing(80, 50), half(50), half(60)])
    == [some(40)]
  expect clean_lines([half(10), swing(90, 40), half(150), half(50), half(60)]) == [none]
}

test "an arm with no line isn't clean, however near the middle it ends" {
  expect clean_lines([half(150), half(0), swing(90, 40)]) == [none]
}

test last_step {
  []                                   => none
  [some(10)]                           => none
  [some(10), some(154)]                => some(-36)
  [some(0), some(40), some(44)]        => some(4)

  // No step is taken across an arm that has no line, and the one before it still shows.
  [some(0), none, some(80)]            => none
  [some(0), some(40), none, some(120)] => some(40)
  [some(0), some(40), none, some(120), some(0)] => some(60)

  // A step past a right angle reads as a smaller one the other way.
  [some(100), some(1)]                 => some(81)
}

test step_range {
  []                              => none
  [some(0), none, some(80)]       => none
  [some(10), some(161), some(10)] => some(StepRange { least: 29, greatest: 29 })

  // A step is the shorter turn, either way, and none is taken across an arm that has no line.
  [some(100), some(1), some(91), none, some(92)] => some(StepRange { least: 81, greatest: 90 })
}

expect lines([]).is_empty()
