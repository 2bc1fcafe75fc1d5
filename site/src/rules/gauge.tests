import math { tau }
import ./pull { Bearing, Pull, direction }
import ./tuning { Tuning }
import ./watch { Watch }

// The swings in an oval path, which starts at one end and has 100 places to a lap.
fn measured(bearing: Int, reach: F64, width: F64, laps: Int) -> List<Swing> {
  var gauge = Gauge(), swings = List<Swing>()
  along = direction(bearing)
  for i in 0..laps * 100 {
    phase = tau * F64(i) / 100.0
    place = along * (reach * phase.cos()) + along.perpendicular() * (width * phase.sin())
    if gauge.follow(place) is some(swing) { swings.push(swing) }
  }

  swings
}

test "each trip there and back is one swing, along the line that it took" (bearing: Bearing) {
  swing = Swing { heading: bearing % 180, reach: 120 }
  expect measured(bearing, 0.12, 0.0, 3) == [swing, swing, swing]
}

test "a narrow oval is a swing along its length, whichever way it goes round" {
  expect measured(200, 0.15, each(0.06, -0.06), 1) == [Swing { heading: 20, reach: 150 }]
}

test "a circle or a fat oval is no swing" {
  expect measured(0, 0.15, each(0.15, 0.08), 5).is_empty()
}

test "an oval is a swing until it's half as wide as it's long" (bearing: Bearing) {
  (reach, way_round) = (each(0.08, 0.25), each(1.0, -1.0))
  expect measured(bearing, reach, reach * 0.49 * way_round, 2).size == 2
  expect measured(bearing, reach, reach * 0.51 * way_round, 2).is_empty()
}

test "a swing has to reach seven centimeters" {
  expect measured(45, 0.071, 0.0, 2).size == 2
  expect measured(45, each(0.069, 0.0), 0.0, 2).is_empty()
}

test "two halves with a small one between them don't make a swing" {
  var gauge = Gauge()
  for x in [0.1, -0.01, -0.02, 0.01, 0.1, -0.01, -0.02, 0.01] {
    expect gauge.follow(vectors.vec2(x, 0.0)) is none
  }
}

// The swings in a path whose places are given in millimeters.
fn measured_through(path: [(Int, Int)]) -> List<Swing> {
  var gauge = Gauge(), swings = List<Swing>()
  for (x, y) in path {
    if gauge.follow(vectors.vec2(F64(x), F64(y)) / 1000.0) is some(swing) { swings.push(swing) }
  }

  swings
}

test measured_through {
  // A lopsided swing runs from tip to tip, and isn't over until the watch is back at the middle.
  [(150, 0), (-1, 0), (-80, 0), (1, 0)]    => [Swing { heading: 0, reach: 115 }]
  [(150, 0), (-1, 0), (-80, 0), (-1, 0)]   => []

  // Each side has to be long enough, and narrow enough, by itself.
  [(150, 0), (-1, 0), (-69, 0), (1, 0)]    => []
  [(69, 0), (-1, 0), (-150, 0), (1, 0)]    => []
  [(100, 0), (-1, 55), (-150, 0), (1, 0)]  => []
  [(150, 0), (-1, 0), (-100, 0), (1, -55)] => []

  // A path that bends at the middle is no swing, though each side is long and narrow.
  [(80, 0), (-1, 0), (-20, 80), (1, -1)]   => []
}

// Cuts a path wherever it gets a quarter turn past the farthest place since the last cut.
fn sides_of(path: [Vec2<F64>]) -> List<List<Vec2<F64>>> {
  var sides = List<List<Vec2<F64>>>(), start = 0, farthest = path[0]
  for i, place in path {
    if place.dot(farthest) < 0.0 {
      sides.push(copy path[start..i])
      start = i
    }

    if start == i or place.length() > farthest.length() { farthest = place }
  }

  sides
}

// This is what the help promises. A heading is rounded to a degree, which can move a place by half
// a degree round the middle: under a millimeter along the line, and 3 across it.
test "whatever is counted went 7 cm each way along its line, and kept near it" (
  tuning: Tuning,
  pull: Pull,
) {
  var watch = Watch(tuning, pull), gauge = Gauge(), path = List<Vec2<F64>>()
  for _ in 0..20 * 240 {
    watch.tick()
    path.push(watch.position.xy())
    swing = gauge.follow(watch.position.xy()) else continue
    sides = sides_of(path)
    trip = sides[sides.size - 2] + sides[sides.size - 1]
    line = direction(swing.heading) * 1000.0
    expect trip.any(place => place.dot(line) >= 69.0)
    expect trip.any(place => place.dot(line) <= -69.0)
    expect trip.all(place => place.cross(line).abs() <= F64(swing.reach) / 2.0 + 3.0)
  }
}

test "a swing's line is given to the nearest degree" (one: (i8, i8), other: (i8, i8)) {
  tips = [one, other].map(((x, y)) => vectors.vec2(F64(x), F64(y)) / 500.0)
  line = tips[0] - tips[1]
  off_line = line.cross(direction(swing_between(tips[0], tips[1]).heading)).abs()
  expect off_line <= line.length() * 0.501.to_radians().sin()
}

expect turn(10, 50) == 40 and turn(170, 10) == 20 and turn(10, 170) == -20
