// The page's sentences and figures.
import ./rules/acts { Act }
import ./rules/advice { Advice, advice_after }
import ./rules/arms { StepRange }
import ./rules/gauge { Heading }
import ./rules/performance { Performance, Verdict }
import ./rules/star { ClosingHint, Request }
import ./rules/tuning { Pitch }

pub fn centimeters(millimeters: Int) -> Text { "{(F64(millimeters) / 10.0).to_fixed(1)} cm" }

pub fn hundredths(count: Int) -> Text { "{count / 100}.{(count % 100).zero_pad(2)}" }

pub fn percentage(thousandths: Int) -> Text { "{thousandths / 10}.{thousandths % 10}%" }

pub fn tuning_advice(pitch: Pitch, act: Act) -> Str {
  match (pitch, act.has_fixed_weight()) {
    (:in_tune, _) => "In tune. The bounce and the swing will trade places."
    (:too_quick, false) => "Too quick. Add weight, or shorten or soften the chain."
    (:too_quick, true) => "Too quick. Shorten or soften the chain."
    (:too_slow, false) => "Too slow. Shed weight, or lengthen or stiffen the chain."
    (:too_slow, true) => "Too slow. Lengthen or stiffen the chain."
  }
}

pub fn degrees(angle: Heading?) -> Text { angle.map(known => "{known}°") else "–" }

pub fn step(turn: Int?) -> Text {
  match turn {
    none => "–"
    some(0) => "0°"
    some(angle) => "{angle.abs()}° {if angle > 0 { "↺" } else { "↻" }}"
  }
}

pub fn seconds(tenths: Int) -> Text { "{tenths / 10}.{tenths % 10} s" }

pub fn full_title(act: Act) -> Text {
  if act == :overture { act.title } else { "Act {act.number}: {act.title}" }
}

// These are the steps that visit every spoke before they come back to the first.
table steps_for(request: Request) -> Str {
  :six    => "60°"
  :eight  => "45°"
  :ten    => "36° or 72°"
  :twelve => "30°"
}

fn aim_for(request: Request) -> Text { "Aim for a step of {steps_for(request)}." }

pub fn story(act: Act) -> Text {
  request = act.request() else return premise(act)
  "{premise(act)} {aim_for(request)}"
}

fn premise(act: Act) -> Str {
  match act {
    :overture => "The hypnotist has been sold an elastic chain. Watch its bounce turn into a swing, and come back in a new direction. Five swings across a volunteer's view put them to sleep."
    :wrong_chain => "Your turn. This watch does nothing but bob. Change its weight and chain until it bounces twice for every swing, then let go. Put all six to sleep with one pull. Only a watch in tune is applauded."
    :heirloom => "The duchess has lent you her watch, so its weight stays as it is. Tune the chain, then add some twist, or the swing will never step round the room."
    :critic => "The critic, in the top hat, has to stay awake to write his review. Send the other six to sleep, and aim the star so that its arms mostly miss his view."
    :full_house => "Fourteen volunteers, and one minute until the curtain. A short chain and a wide pull make the bounce and the swing trade places sooner."
    :six_points | :eight_points | :ten_points | :twelve_points =>
      "The house asks for a star. Close it with clean arms, and put everyone to sleep."
  }
}

pub fn closing_hint(hint: ClosingHint) -> Text {
  promise = "One more clean arm on the {hint.line}° line closes the star."
  if hint.missed_by is some(miss) { "Missed by {miss}°. {promise}" } else { promise }
}

pub table headline(verdict: Verdict) -> Str {
  :ovation       => "An ovation!"
  :no_applause   => "No applause"
  :critic_asleep => "The critic is snoring"
  :out_of_time   => "Curtain!"
}

pub fn review(verdict: Verdict, performance: Performance) -> Text {
  // Nothing else can win while the watch is out of tune, so that's the last word of any loss.
  claim if verdict != :ovation and performance.watch.tuning.pitch() != :in_tune {
    result.ends_with(" to 2 bounces a swing.")
  }

  match verdict {
    :ovation => "{feat(performance)}."
    :no_applause =>
      "{feat(performance)}, but the watch was out of tune. Tune it to 2 bounces a swing."
    :critic_asleep => "There goes the review. {next_try(advice_after(performance))}"
    :out_of_time => "{shortfall(performance)}. {next_try(advice_after(performance))}"
  }
}

fn feat(performance: Performance) -> Text {
  time = seconds(performance.tenths())
  match performance.act.request() {
    some(request) => "A star of {request.points} points, and all asleep, in {time}"
    none => "All {performance.act.sleepers_wanted()} were asleep in {time}"
  }
}

fn shortfall(performance: Performance) -> Text {
  awake = performance.act.sleepers_wanted() - performance.sleepers()
  still_awake = "{awake.with_noun("is", "are")} still awake"
  star = performance.requested_star() else return still_awake
  if star.is_closed { "The star closed, but {still_awake}" } else { "The star didn't close" }
}

table next_try(advice: Advice) -> Text {
  :out_of_tune                       => "Tune the watch to 2 bounces a swing."
  :never_wide                        => "It never swung wide. Pull it well down and a little aside."
  :few_swings                        => "Too few swings were both narrow and long. Pull it well down and a little aside."
  :more_twist                        => "The swing hardly stepped, so give it more twist."
  :another_step                      => "Try another twist to change the step, or a wider pull to step sooner."
  :another_direction                 => "Try another direction, so the star reaches him last."
  :turn_the_star                     => "Change Direction to turn it."
  :harder_pull                       => "Turning it won't do. Try a harder pull."
  :no_clean_arm                      => "No arm was clean. Pull it well down and only a little aside."
  :step_for(request, steps, unclean) => report_and_aim(request, steps, unclean)
}

fn report_and_aim(request: Request, steps: StepRange?, unclean_arms: Int) -> Text {
  var sentences = List<Text>()
  if steps is some(range) { sentences.push(steps_taken(range)) }
  if unclean_arms != 0 {
    sentences.push("{unclean_arms.with_noun("arm wasn't", "arms weren't")} clean.")
  }

  sentences.push(aim_for(request))
  sentences.join(" ")
}

fn steps_taken(range: StepRange) -> Text {
  if range.least == range.greatest { return "Each step was {range.least}°." }
  "Steps ran from {range.least}° to {range.greatest}°."
}
