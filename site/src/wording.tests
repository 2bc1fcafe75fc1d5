import ./rules/pull { Pull }
import ./rules/tuning { Tuning }

const in_tune = Tuning { weight: 80, length: 300, stiffness: 80 }

test tuning_advice {
  :too_quick, :wrong_chain => "Too quick. Add weight, or shorten or soften the chain."
  :too_slow, :wrong_chain  => "Too slow. Shed weight, or lengthen or stiffen the chain."
  :too_quick, :heirloom    => "Too quick. Shorten or soften the chain."
  :too_slow, :heirloom     => "Too slow. Lengthen or stiffen the chain."
}

// The full house, in tune, after its minute is up.
fn review_at_the_curtain(pull: Pull) -> Text {
  var performance = Performance(:full_house, in_tune, pull)
  performance.advance(60 * 240)
  review(performance.verdict() else panic("the act is still going"), performance)
}

test "the review says what to try next, for each way of running out of time" {
  straight_down = Pull { down: 80, aside: 0, bearing: 0, twist: 0 }
  expect review_at_the_curtain(straight_down)
    == "14 are still awake. It never swung wide. Pull it well down and a little aside."

  // This swings along one line, which only those at 77, 102, 257 and 282 degrees see cross.
  expect review_at_the_curtain(Pull { ..straight_down, down: 0, aside: 100 })
    == "10 are still awake. The swing hardly stepped, so give it more twist."
  expect review_at_the_curtain(Pull { ..straight_down, aside: 15, twist: 60 })
    .ends_with("still awake. Try another twist to change the step, or a wider pull to step sooner.")
}

test "a watch that circled 15 cm out isn't said to have never gone wide" {
  expect review_at_the_curtain(Pull { down: 0, aside: 150, bearing: 0, twist: 100 })
    == "14 are still awake. Too few swings were both narrow and long. Pull it well down and a little aside."
}

test "a pull that made just one swing is told to pull harder, and not to twist more" {
  expect review_at_the_curtain(Pull { down: 21, aside: 46, bearing: 0, twist: 97 })
    == "14 are still awake. Too few swings were both narrow and long. Pull it well down and a little aside."
}

test "a pull with full twist isn't told to give it more" {
  expect review_at_the_curtain(Pull { down: 100, aside: 1, bearing: 0, twist: each(100, -100) })
    .ends_with("still awake. Try another twist to change the step, or a wider pull to step sooner.")
}
