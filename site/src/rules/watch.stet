// A watch that has been let go, and moves under gravity, its chain and a little air.
import vectors { Vec3, vec3 }
import ./ends { Ends }
import ./pull { Pull }
import ./tuning { Tuning, gravity }

pub const ticks_per_second = 240
const tick_seconds = 1.0 / F64(ticks_per_second)

// How many thousandths of its speed the air takes from the watch each second. It takes about the
// same share of the energy.
pub type Air = Int where air_ends.low <= it <= air_ends.high
pub const air_ends = Ends { low: 0, high: 50 }
pub const usual_air: Air = 8

// The shares of its motion that a watch may give up to make good a rounding error, least first.
const trims = [1e-14, 1e-12, 1e-10, 1e-8]

// Each pass gains about three digits, so this many leave nothing but rounding.
const solver_passes = 6

// Other files can't write these fields, so `tick` is the only way that a watch can move.
pub type Watch {
  pub readonly tuning: Tuning,
  pub readonly air: Air,
  pub readonly position: Vec3<F64>,
  pub readonly velocity: Vec3<F64>,
}

pub fn Watch.new(tuning: Tuning, pull: Pull, air: Air = usual_air) -> Watch {
  Watch { tuning, air, position: pull.position(), velocity: pull.velocity(tuning) }
}

pub fn Watch.tick(edit self) {
  claim not (@energy() > old @energy())
  claim @tuning == old @tuning and @air == old @air

  // A step that gains nothing is always taken as it is. Any other is trimmed by a hair, and only
  // one that no trim can mend leaves the watch as it was.
  spec step = (old self).stepped()
  claim if step.energy() <= old @energy() {
    identical(self, step)
  } else if trims.any(share => step.trimmed(share).energy() <= old @energy()) {
    any share in trims { 0.0 < share <= 1e-8 and identical(self, step.trimmed(share)) }
  } else {
    identical(self, old self)
  }

  next = @stepped()
  if next.energy() <= @energy() {
    self = next
    return
  }

  // With no air to outweigh it, rounding often makes a step gain. Dropping that step would freeze
  // the watch for good, since the next try is the same step.
  for share in trims {
    trimmed = next.trimmed(share)
    if trimmed.energy() <= @energy() {
      self = trimmed
      return
    }
  }
}

// A claim can't call `tick` itself, since that edits its watch.
pub fn ticked(watch: Watch) -> Watch {
  var next = copy watch
  next.tick()
  next
}

// In joules, counted from the watch hanging still.
pub fn Watch.energy(self) -> F64 {
  motion = @tuning.mass() * @velocity.length_squared() / 2.0
  height = @tuning.mass() * gravity * @position.z
  stretch = @stretch_at(@position)
  spring = @tuning.spring_rate() * (stretch * stretch - @tuning.sag() * @tuning.sag()) / 2.0
  motion + height + spring
}

// The part of the energy that's in moving round the hand, and in the height gained by leaning out.
// The rest is in the bounce along the chain.
pub fn Watch.sway_energy(self) -> F64 {
  chain = @chain_to(@position)
  sideways = @velocity.cross(chain.normalize_or_zero())
  @tuning.mass() * (sideways.length_squared() / 2.0 + gravity * (chain.length() + chain.z))
}

fn Watch.chain_to(self, place: Vec3<F64>) -> Vec3<F64> {
  place - vec3(0.0, 0.0, @tuning.hanging_length())
}

// The links are sprung both ways, so the stretch is less than zero when they're squeezed together.
fn Watch.stretch_at(self, place: Vec3<F64>) -> F64 {
  @chain_to(place).length() - @tuning.bare_length()
}

// The air acts at both ends of the step. A watch that turns round is at a standstill at only one of
// them, so in any air at all, every step loses something.
fn Watch.stepped(self) -> Watch { @slowed().coasted().slowed() }

fn Watch.slowed(self) -> Watch {
  drag = F64(@air) / 1000.0
  Watch { ..self, velocity: @velocity * (1.0 - drag * tick_seconds / 2.0) }
}

// The watch is drawn in as well as slowed, since at a standstill it has no speed to give up.
fn Watch.trimmed(self, share: F64) -> Watch {
  Watch { ..self, position: @position * (1.0 - share), velocity: @velocity * (1.0 - share) }
}

// This is the discrete gradient method. The force over a step is chosen to do exactly the work that
// the chain gives up, so the energy doesn't change. That force depends on where the step ends, so
// the end is found by repeated guessing.
fn Watch.coasted(self) -> Watch {
  var next = self
  for _ in 0..solver_passes {
    acceleration = @chain_force(next.position) / @tuning.mass() - vec3(0.0, 0.0, gravity)
    next.velocity = @velocity + acceleration * tick_seconds
    next.position = @position + (@velocity + next.velocity) * (tick_seconds / 2.0)
  }

  next
}

// The chain's average pull while the watch moves from where it is to `end`.
fn Watch.chain_force(self, end: Vec3<F64>) -> Vec3<F64> {
  (before, after) = (@chain_to(@position), @chain_to(end))
  tension = @tuning.spring_rate() * (@stretch_at(@position) + @stretch_at(end)) / 2.0
  (before + after) * (-tension / (before.length() + after.length()))
}
