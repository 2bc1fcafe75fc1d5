import ./plays { played }
import ./pull { Pull, Twist }
import ./tuning { Tuning }

// This is what's advised after too few swings.
test "in tune, a pull well down and a little aside swings enough at any twist" (twist: Twist) {
  tuning = each(
    Tuning { weight: 80, length: 300, stiffness: 80 },
    Tuning { weight: 50, length: 240, stiffness: 62 },
    Tuning { weight: 120, length: 360, stiffness: 100 },
  )
  performance = played(:full_house, tuning, Pull { down: 90, aside: 30, bearing: 0, twist })
  expect advice_after(performance) is :more_twist | :another_step
}

test "a swing that has stepped into an unfinished arm isn't said to have hardly stepped" {
  tuning = Tuning { weight: 120, length: 359, stiffness: 101 }
  performance = played(:full_house, tuning, Pull { down: 46, aside: 4, bearing: 0, twist: 11 })
  swings = performance.audience.swings
  expect performance.last_step() is none and turn(swings[0].heading, swings[4].heading).abs() > 30
  expect advice_after(performance) == :another_step
}
