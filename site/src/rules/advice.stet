// What to try next, after an act has run out of time.
import ./performance { Performance }
import ./star

pub type Advice = out_of_tune | never_wide | more_twist | another_step

pub fn advice_after(performance: Performance) -> Advice {
  claim (result == :out_of_tune) == (performance.watch.tuning.pitch() != :in_tune)

  // The player can see the trail, so the advice mustn't deny what's there.
  claim if result == :never_wide {
    every mark in performance.trail { mark.place.length() * 1000.0 < 70.0 }
  }

  // A step takes two swings, and nobody is sent to a slider that's already at its end.
  claim if result == :more_twist {
    performance.audience.swings.size >= 2 and performance.pull.twist.abs() < 100
  }

  swings = performance.audience.swings
  if performance.watch.tuning.pitch() != :in_tune { return :out_of_tune }
  if swings.is_empty() { return :never_wide }
  if (star.last_step(swings) else 0).abs() < 10 { :more_twist } else { :another_step }
}
