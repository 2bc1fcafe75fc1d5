// The watch's weight and its chain, which decide how fast it bounces and how fast it swings.
import json { Json }
import math { tau }
import ./ends { Ends }

// In meters a second, each second. The physics is in meters, kilograms and seconds throughout.
pub const gravity = 9.81

pub type Grams = Int where weight_ends.low <= it <= weight_ends.high
pub const weight_ends = Ends { low: 50, high: 120 }

pub type ChainMillimeters = Int where length_ends.low <= it <= length_ends.high
pub const length_ends = Ends { low: 240, high: 360 }

// How many grams it takes to stretch the chain by ten centimeters.
pub type Stiffness = Int where stiffness_ends.low <= it <= stiffness_ends.high
pub const stiffness_ends = Ends { low: 50, high: 150 }

pub data Tuning { weight: Grams, length: ChainMillimeters, stiffness: Stiffness }
pub Tuning is Json

pub fn Tuning.mass(self) -> F64 { F64(@weight) / 1000.0 }

// In newtons for each meter of stretch.
pub fn Tuning.spring_rate(self) -> F64 { F64(@stiffness) / 100.0 * gravity }

// The chain's length with nothing on it.
pub fn Tuning.bare_length(self) -> F64 { F64(@length) / 1000.0 }

// How far the watch's own weight stretches the chain.
pub fn Tuning.sag(self) -> F64 { @mass() * gravity / @spring_rate() }

pub fn Tuning.hanging_length(self) -> F64 { @bare_length() + @sag() }

pub fn Tuning.bounce_seconds(self) -> F64 { tau * (@sag() / gravity).sqrt() }

// A swing is the whole trip, there and back.
pub fn Tuning.swing_seconds(self) -> F64 { tau * (@hanging_length() / gravity).sqrt() }

pub fn Tuning.bounces_per_swing(self) -> F64 { @swing_seconds() / @bounce_seconds() }

// The same in hundredths. The meter's figure and its advice both go by this, so that they agree.
pub fn Tuning.reading(self) -> Int { (@bounces_per_swing() * 100.0).round().to_int_clamped() }

// How the bounce compares with the one that fits twice into a swing.
pub type Pitch = too_slow | in_tune | too_quick

pub fn Tuning.pitch(self) -> Pitch {
  claim (result == :too_slow) == (@reading() <= 197)
  claim (result == :too_quick) == (@reading() >= 203)

  reading = @reading()
  if reading < 198 { :too_slow } else if reading > 202 { :too_quick } else { :in_tune }
}
