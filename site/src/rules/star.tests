fn swings_of(measures: [(Heading, Int)]) -> List<Swing> {
  measures.map(((heading, reach)) => Swing { heading, reach })
}

test "each arm takes the line of its widest swing" {
  swings = swings_of([(12, 90), (10, 160), (9, 120), (156, 80), (154, 150), (153, 110)])
  expect arms(swings) == [10, 154] and last_step(swings) == -36
}

test "arms that are nearly in line are told apart by the bounce between them" {
  expect last_step(swings_of([(0, 90), (0, 160), (0, 120), (4, 90), (4, 150)])) == 4
}

test "an arm may be a single swing" {
  expect arms(swings_of([(0, 90), (40, 85), (80, 80)])) == [0, 40, 80]
}

test "swings are in the same arm up to twelve degrees apart, even round the end of the scale" {
  expect arms(swings_of([(175, 120), (7, 90)])) == [175]
  expect arms(swings_of([(175, 120), (8, 90)])) == [175, 8]
}

test "a plain swing that dies away has one arm, and takes no step" {
  swings = swings_of([(30, 120), (30, 120), (30, 119), (30, 118)])
  expect arms(swings) == [30] and last_step(swings) is none
}

expect arms([]).is_empty() and last_step([]) is none
