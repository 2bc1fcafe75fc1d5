// What to try next, after an act has run out of time or the critic has dropped off.
import ./arms { StepRange, step_range }
import ./audience { Audience, runs_across, swings_to_sleep }
import ./gauge { least_reach, turn }
import ./performance { Performance }
import ./star { Request }

// A step of fewer degrees than this hardly goes round the room.
const small_step = 10

// If a twist of this many percent makes only a small step, it isn't the twist that's lacking.
const fair_twist = 20

pub type Advice =
  | out_of_tune
  | never_wide
  | few_swings
  | more_twist
  | another_step
  | another_direction
  | turn_the_star
  | harder_pull
  | no_clean_arm
  | step_for(request: Request, steps: StepRange?, unclean_arms: Int)

pub fn advice_after(performance: Performance) -> Advice {
  claim (result == :out_of_tune) == (performance.watch.tuning.pitch() != :in_tune)

  // The player can see the trail, so the advice mustn't deny what's there. And in any act, a tuned
  // watch that only bobbed is told so.
  spec only_bobbed = performance.audience.swings.is_empty()
    and every mark in performance.trail { mark.place.length() * 1000.0 < 70.0 }
  claim (result == :never_wide) == (only_bobbed and result != :out_of_tune)

  // After those two, Act V and the critic's nap each have advice of their own.
  claim result is :out_of_tune | :never_wide or match performance.act.request() {
    some(request) => result == advice_on_star(performance, request)
    none if performance.verdict() == some(:critic_asleep) => result == :another_direction
    none => result == advice_on_sleep(performance)
  }

  if performance.watch.tuning.pitch() != :in_tune { return :out_of_tune }
  if never_swung_wide(performance) { return :never_wide }
  if performance.act.request() is some(request) { return advice_on_star(performance, request) }
  if performance.verdict() == some(:critic_asleep) { return :another_direction }
  advice_on_sleep(performance)
}

fn never_swung_wide(performance: Performance) -> Bool {
  performance.audience.swings.is_empty()
    and performance.trail.all(mark => mark.place.length() * 1000.0 < F64(least_reach))
}

// Act V's curtain fell on a star that's still open, or on someone who's still awake.
fn advice_on_star(performance: Performance, request: Request) -> Advice {
  spec steps = step_range(performance.lines())
  spec unclean_arms = performance.clean_lines().count(line => line is none)
  claim if not performance.owes_a_star() {
    result == if some_turn_wins(performance.audience) { Advice.turn_the_star } else { :harder_pull }
  } else if performance.clean_lines().any(line => line is not none) {
    result == :step_for(request, steps, unclean_arms)
  } else {
    result == :no_clean_arm
  }

  if not performance.owes_a_star() {
    return if is_worth_turning(performance.audience) { :turn_the_star } else { :harder_pull }
  }

  clean_lines = performance.clean_lines()
  if clean_lines.all(line => line is none) { return :no_clean_arm }
  :step_for(request, step_range(performance.lines()), clean_lines.count(line => line is none))
}

// After a turn by some whole number of degrees, five swings are within 20° of square to each seat.
spec fn some_turn_wins(audience: Audience) -> Bool {
  any degrees in 0..180 {
    every one in audience.volunteers {
      audience.swings.count(
        swing => 70 <= (swing.heading + degrees - one.seat).floor_mod(180) <= 110
      ) >= 5
    }
  }
}

// A line has two ends, so half a circle has every turn that there is.
fn is_worth_turning(audience: Audience) -> Bool {
  claim result == some_turn_wins(audience)

  for degrees in 0..180 {
    is_enough = audience.volunteers.all(one => {
      audience.swings.count(swing => runs_across((swing.heading + degrees) % 180, one.seat))
        >= swings_to_sleep
    })

    if is_enough { return true }
  }

  false
}

// Any other act's curtain fell on someone who's still awake.
fn advice_on_sleep(performance: Performance) -> Advice {
  claim result is :few_swings | :more_twist | :another_step
  claim if result == :few_swings { performance.audience.swings.size < 5 }

  // A step takes two swings, and nobody is sent to a slider that's already at its end.
  claim if result == :more_twist {
    performance.audience.swings.size >= 2 and performance.pull.twist.abs() < 100
  }

  if performance.audience.swings.size < swings_to_sleep { return :few_swings }
  if hardly_stepped(performance) and performance.pull.twist.abs() < fair_twist {
    return :more_twist
  }

  :another_step
}

fn hardly_stepped(performance: Performance) -> Bool {
  if performance.last_step() is some(step) { return step.abs() < small_step }

  // The curtain may have fallen on the second arm, whose step shows before it's finished.
  swings = performance.audience.swings
  for i in 1..swings.size {
    if turn(swings[i - 1].heading, swings[i].heading).abs() >= small_step { return false }
  }

  true
}
