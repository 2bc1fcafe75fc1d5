// What the tests of the rules and their wording share.
import ./acts { Act }
import ./performance { Performance }
import ./pull { Pull }
import ./tuning { Tuning }
import ./watch { Air, ticks_per_second, usual_air }

pub const in_tune = Tuning { weight: 80, length: 300, stiffness: 80 }

// The act, played to its verdict.
pub fn played(act: Act, tuning: Tuning, pull: Pull, air: Air = usual_air) -> Performance {
  var performance = Performance(act, tuning, pull, air: air)
  performance.advance(act.seconds * ticks_per_second)
  performance
}
