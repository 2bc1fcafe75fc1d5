test "it bounces twice a swing when the weight stretches the chain by a third" {
  tuning = Tuning { weight: 80, length: 300, stiffness: 80 }
  expect tuning.sag().is_near(0.1, 1e-12)
  expect tuning.swing_seconds().is_near(1.2687, 1e-4)
  expect tuning.bounces_per_swing().is_near(2.0, 1e-12)
}

test "a light watch on a long, stiff chain bounces three times a swing" {
  expect Tuning { weight: 60, length: 320, stiffness: 150 }.bounces_per_swing().is_near(3.0, 1e-12)
}

test "from 1.98 to 2.02 is in tune" {
  pitches = [290, 292, 308, 312].map(length => {
    Tuning { weight: 80, length: ChainMillimeters(length), stiffness: 80 }.pitch()
  })

  expect pitches == [:too_slow, :in_tune, :in_tune, :too_quick]
}

// The square of the bounces for each swing is one more than the chain's length over its sag.
test "the reading is right to the nearest hundredth" (tuning: Tuning) {
  squared = 10_000.0 + 100.0 * F64(tuning.length) * F64(tuning.stiffness) / F64(tuning.weight)
  expect F64(tuning.reading()).is_near(squared.sqrt(), 0.500_001)
}
