// The page's sentences and figures.
import ./rules/acts { Act }
import ./rules/advice { Advice, advice_after }
import ./rules/gauge { Heading }
import ./rules/performance { Performance, Verdict }
import ./rules/tuning { Pitch }

pub fn centimeters(millimeters: Int) -> Text { "{(F64(millimeters) / 10.0).to_fixed(1)} cm" }

pub fn hundredths(count: Int) -> Text { "{count / 100}.{(count % 100).zero_pad(2)}" }

pub fn tuning_advice(pitch: Pitch, act: Act) -> Str {
  match (pitch, act.has_fixed_weight()) {
    (:in_tune, _) => "In tune. The bounce and the swing will trade places."
    (:too_quick, false) => "Too quick. Add weight, or shorten or soften the chain."
    (:too_quick, true) => "Too quick. Shorten or soften the chain."
    (:too_slow, false) => "Too slow. Shed weight, or lengthen or stiffen the chain."
    (:too_slow, true) => "Too slow. Lengthen or stiffen the chain."
  }
}

pub fn degrees(angle: Heading?) -> Text { angle.map(known => "{known}°") else "–" }

pub fn step(turn: Int?) -> Text {
  match turn {
    none => "–"
    some(0) => "0°"
    some(angle) => "{angle.abs()}° {if angle > 0 { "↺" } else { "↻" }}"
  }
}

pub fn seconds(tenths: Int) -> Text { "{tenths / 10}.{tenths % 10} s" }

pub fn full_title(act: Act) -> Text {
  if act == :overture { act.title } else { "Act {act.number}: {act.title}" }
}

pub fn story(act: Act) -> Str {
  match act {
    :overture => "The hypnotist has been sold an elastic chain. Watch its bounce turn into a swing, and come back in a new direction. Five swings across a volunteer's view put them to sleep."
    :wrong_chain => "Your turn. This watch does nothing but bob. Change its weight and chain until it bounces twice for every swing, then let go. Put all six to sleep with one pull. Only a watch in tune is applauded."
    :heirloom => "The duchess has lent you her watch, so its weight stays as it is. Tune the chain, then add some twist, or the swing will never step round the room."
    :critic => "The critic, in the top hat, has to stay awake to write his review. Send the other six to sleep, and aim the star so that its arms mostly miss his view."
    :full_house => "Fourteen volunteers, and one minute until the curtain. A short chain and a wide pull make the bounce and the swing trade places sooner."
  }
}

pub table headline(verdict: Verdict) -> Str {
  :ovation       => "An ovation!"
  :no_applause   => "No applause"
  :critic_asleep => "The critic is snoring"
  :out_of_time   => "Curtain!"
}

pub fn review(verdict: Verdict, performance: Performance) -> Text {
  wanted = performance.act.sleepers_wanted()
  awake = wanted - performance.sleepers()
  all_asleep = "All {wanted} were asleep in {seconds(performance.tenths())}"
  match verdict {
    :ovation => "{all_asleep}."
    :no_applause => "{all_asleep}, but the watch was out of tune. Tune it to 2 bounces a swing."
    :critic_asleep => "There goes the review. Try another direction, so the star reaches him last."
    :out_of_time =>
      "{awake.with_noun("is", "are")} still awake. {next_try(advice_after(performance))}"
  }
}

table next_try(advice: Advice) -> Str {
  :out_of_tune  => "Tune the watch to 2 bounces a swing."
  :never_wide   => "It never swung wide. Pull it well down and a little aside."
  :few_swings   => "Too few swings were both narrow and long. Pull it well down and a little aside."
  :more_twist   => "The swing hardly stepped, so give it more twist."
  :another_step => "Try another twist to change the step, or a wider pull to step sooner."
}
