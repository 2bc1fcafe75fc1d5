import math { tau }
import ./pull { Bearing, direction }

// The swings in an oval path, which starts at one end and has 100 places to a lap.
fn measured(bearing: Int, reach: F64, width: F64, laps: Int) -> List<Swing> {
  var gauge = Gauge(), swings = List<Swing>()
  along = direction(bearing)
  for i in 0..laps * 100 {
    phase = tau * F64(i) / 100.0
    place = along * (reach * phase.cos()) + along.perpendicular() * (width * phase.sin())
    if gauge.follow(place) is some(swing) { swings.push(swing) }
  }

  swings
}

test "each trip there and back is one swing, along the line that it took" (bearing: Bearing) {
  swing = Swing { heading: bearing % 180, reach: 120 }
  expect measured(bearing, 0.12, 0.0, 3) == [swing, swing, swing]
}

test "a narrow oval is a swing along its length, whichever way it goes round" {
  expect measured(200, 0.15, each(0.06, -0.06), 1) == [Swing { heading: 20, reach: 150 }]
}

test "a circle or a fat oval is no swing" {
  expect measured(0, 0.15, each(0.15, 0.08), 5).is_empty()
}

test "a swing has to reach seven centimeters" {
  expect measured(45, 0.071, 0.0, 2).size == 2
  expect measured(45, each(0.069, 0.0), 0.0, 2).is_empty()
}

test "two halves with a small one between them don't make a swing" {
  var gauge = Gauge()
  for x in [0.1, -0.01, -0.02, 0.01, 0.1, -0.01, -0.02, 0.01] {
    expect gauge.follow(vectors.vec2(x, 0.0)) is none
  }
}

expect turn(10, 50) == 40 and turn(170, 10) == 20 and turn(10, 170) == -20
