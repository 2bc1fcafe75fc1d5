import ./rules/plays { in_tune, played }
import ./rules/pull { Aside, Bearing, Pull, Twist }
import ./rules/tuning { ChainMillimeters, Tuning }

test tuning_advice {
  :too_quick, :wrong_chain => "Too quick. Add weight, or shorten or soften the chain."
  :too_slow, :wrong_chain  => "Too slow. Shed weight, or lengthen or stiffen the chain."
  :too_quick, :heirloom    => "Too quick. Shorten or soften the chain."
  :too_slow, :heirloom     => "Too slow. Lengthen or stiffen the chain."
}

// The verdict's headline, and then its review.
fn ending(act: Act, tuning: Tuning, pull: Pull) -> Text {
  performance = played(act, tuning, pull)
  verdict = performance.verdict() else panic("the act is still going")
  "{headline(verdict)} {review(verdict, performance)}"
}

test "the review says what to try next, for each way of running out of time" {
  straight_down = Pull { down: 80, aside: 0, bearing: 0, twist: 0 }
  expect ending(:full_house, in_tune, straight_down)
    == "Curtain! 14 are still awake. It never swung wide. Pull it well down and a little aside."

  // This swings along one line, which only those at 77, 102, 257 and 282 degrees see cross.
  expect ending(:full_house, in_tune, Pull { ..straight_down, down: 0, aside: 100 })
    == "Curtain! 10 are still awake. The swing hardly stepped, so give it more twist."
  expect ending(:full_house, in_tune, Pull { ..straight_down, aside: 15, twist: 60 })
    .ends_with("still awake. Try another twist to change the step, or a wider pull to step sooner.")
}

test "a watch that circled 15 cm out isn't said to have never gone wide" {
  expect ending(:full_house, in_tune, Pull { down: 0, aside: 150, bearing: 0, twist: 100 })
    == "Curtain! 14 are still awake. Too few swings were both narrow and long. Pull it well down and a little aside."
}

test "a pull that made just one swing is told to pull harder, and not to twist more" {
  expect ending(:full_house, in_tune, Pull { down: 21, aside: 46, bearing: 0, twist: 97 })
    == "Curtain! 14 are still awake. Too few swings were both narrow and long. Pull it well down and a little aside."
}

test "a pull with full twist isn't told to give it more" {
  expect ending(:full_house, in_tune, Pull {
    down: 100,
    aside: 1,
    bearing: 0,
    twist: each(100, -100),
  }).ends_with("still awake. Try another twist to change the step, or a wider pull to step sooner.")
}

test "the critic's nap says to tune the watch, or to try another direction if it's in tune" {
  pull = Pull { ..Act.critic.first_pull(), bearing: 90, twist: 0 }
  expect Act.critic.first_tuning().reading() == 266
  expect ending(:critic, Act.critic.first_tuning(), Pull { ..pull, down: 120, aside: 120 })
    == "The critic is snoring There goes the review. Tune the watch to 2 bounces a swing."
  expect ending(:critic, in_tune, pull)
    == "The critic is snoring There goes the review. Try another direction, so the star reaches him last."
}

fn by_request(act: Act, twist: Twist, bearing: Bearing, aside: Aside) -> Text {
  ending(act, in_tune, Pull { down: 95, aside, bearing, twist })
}

test by_request {
  :six_points, 0, 0, 30     => "Curtain! The star didn't close. Each step was 0°. Aim for a step of 60°."
  :ten_points, 61, 0, 30    => "An ovation! A star of 10 points, and all asleep, in 40.7 s."
  :ten_points, -61, 0, 30   => "An ovation! A star of 10 points, and all asleep, in 40.7 s."
  :ten_points, 62, 0, 30    => "An ovation! A star of 10 points, and all asleep, in 43.8 s."
  :ten_points, 59, 0, 30    => "An ovation! A star of 10 points, and all asleep, in 71.7 s."
  :ten_points, 63, 0, 30    => "Curtain! The star didn't close. Steps ran from 73° to 75°. Aim for a step of 36° or 72°."
  :six_points, 48, 0, 30    => "An ovation! A star of 6 points, and all asleep, in 37.8 s."
  :six_points, 48, 30, 30   => "Curtain! The star closed, but 6 are still awake. Change Direction to turn it."
  :eight_points, 34, 0, 30  => "Curtain! The star closed, but 4 are still awake. Change Direction to turn it."
  :eight_points, 34, 10, 30 => "An ovation! A star of 8 points, and all asleep, in 54.3 s."
  :eight_points, 0, 0, 30   => "Curtain! The star didn't close. Each step was 0°. Aim for a step of 45°."
  :twelve_points, 22, 0, 30 => "An ovation! A star of 12 points, and all asleep, in 51.8 s."
  :twelve_points, 48, 0, 30 => "Curtain! The star didn't close. Steps ran from 59° to 61°. Aim for a step of 30°."
  :twelve_points, 21, 0, 30 => "Curtain! The star didn't close. Steps ran from 28° to 30°. Aim for a step of 30°."
  :six_points, 46, 0, 46    => "Curtain! The star didn't close. Steps ran from 57° to 58°. Aim for a step of 60°."
  :six_points, 49, 0, 55    => "An ovation! A star of 6 points, and all asleep, in 28.3 s."
  :six_points, 49, 0, 60    => "An ovation! A star of 6 points, and all asleep, in 52.0 s."

  // A plain bounce finishes no arm at all.
  :six_points, 48, 0, 0     => "Curtain! The star didn't close. It never swung wide. Pull it well down and a little aside."
}

test "when the steps were right, the curtain says how many arms weren't clean" {
  expect ending(:twelve_points, in_tune, Pull { down: 91, aside: 61, bearing: 219, twist: 22 })
    == "Curtain! The star didn't close. Steps ran from 29° to 30°. 3 arms weren't clean. Aim for a step of 30°."
}

test "the curtain counts one unclean arm, and leaves out the steps if none was taken" {
  expect ending(:six_points, in_tune, Pull { down: 95, aside: 60, bearing: 0, twist: 44 })
    == "Curtain! The star didn't close. Steps ran from 55° to 56°. 1 arm wasn't clean. Aim for a step of 60°."
  expect ending(:six_points, in_tune, Pull { down: 40, aside: 5, bearing: 0, twist: 48 })
    == "Curtain! The star didn't close. 2 arms weren't clean. Aim for a step of 60°."
}

test "a closed star that no turn would help is told to pull harder, and that wins" {
  tuning = Tuning { weight: 74, length: 245, stiffness: 91 }
  pull = Pull { down: 65, aside: 21, bearing: 0, twist: 34 }
  expect ending(:eight_points, tuning, pull)
    == "Curtain! The star closed, but 4 are still awake. Turning it won't do. Try a harder pull."
  expect ending(:eight_points, tuning, Pull { ..pull, down: 85 })
    == "An ovation! A star of 8 points, and all asleep, in 70.4 s."
}

test "a scribble is told that no arm was clean, unless it's out of tune too" {
  hardest = Pull { down: 120, aside: 150, bearing: 0, twist: 48 }
  expect ending(:six_points, Tuning { weight: 80, length: 240, stiffness: 100 }, hardest)
    == "Curtain! The star didn't close. No arm was clean. Pull it well down and only a little aside."
  expect ending(:six_points, Tuning { weight: 80, length: 240, stiffness: 90 }, hardest)
    == "Curtain! The star didn't close. Tune the watch to 2 bounces a swing."
}

// README.md's rule for what comes before the step to aim for.
fn plain_report(lines: [Heading?], clean_lines: [Heading?]) -> Text {
  var sizes = List<Int>(), report = ""
  for i in 1..lines.size {
    (some(from), some(to)) = (lines[i - 1], lines[i]) else continue
    sizes.push(min((to - from).abs(), 180 - (to - from).abs()))
  }

  sizes.sort()
  if (sizes.first(), sizes.last()) is (some(low), some(high)) {
    report = if low == high {
      "Each step was {low}°. "
    } else {
      "Steps ran from {low}° to {high}°. "
    }
  }

  match clean_lines.count(line => line is none) {
    0 => report
    1 => "{report}1 arm wasn't clean. "
    many => "{report}{many} arms weren't clean. "
  }
}

test "the figures before a step to aim for are true of the try, whatever the pull" (pull: Pull) {
  performance = played(each(Act.six_points, :ten_points), in_tune, pull)
  if performance.verdict() != some(:out_of_time) { return }
  (start, aim) = review(:out_of_time, performance).cut_text("Aim for")
  expect (aim is not none)
    == (performance.owes_a_star() and performance.clean_lines().any(line => line is not none))
  if aim is none { return }
  expect start
    == "The star didn't close. {plain_report(performance.lines(), performance.clean_lines())}"
}

fn six_points_on_chain(length: ChainMillimeters, bearing: Bearing) -> Text {
  ending(
    :six_points,
    Tuning { ..in_tune, length },
    Pull { down: 95, aside: 30, bearing, twist: 54 },
  )
}

test six_points_on_chain {
  291, 0  => "An ovation! A star of 6 points, and all asleep, in 35.8 s."
  290, 0  => "No applause A star of 6 points, and all asleep, in 35.8 s, but the watch was out of tune. Tune it to 2 bounces a swing."
  290, 30 => "Curtain! The star closed, but 2 are still awake. Tune the watch to 2 bounces a swing."
}

test "Act V's story gives the step for its request" {
  (act, step) = each(
    (Act.six_points, "60°"),
    (Act.eight_points, "45°"),
    (Act.ten_points, "36° or 72°"),
    (Act.twelve_points, "30°"),
  )
  expect story(act).ends_with("Aim for a step of {step}.")
}
