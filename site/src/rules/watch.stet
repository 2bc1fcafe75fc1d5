// A watch that has been let go, and moves under gravity, its chain and a little air.
import vectors { Vec3, vec3 }
import ./pull { Pull }
import ./tuning { Tuning, gravity }

pub const ticks_per_second = 240
const tick_seconds = 1.0 / F64(ticks_per_second)

// The share of its speed that the air takes from the watch each second.
const air_drag = 0.008

// Each pass gains about three digits, so this many leave nothing but rounding.
const solver_passes = 6

// Other files can't write these fields, so `tick` is the only way that a watch can move.
pub type Watch {
  pub readonly tuning: Tuning,
  pub readonly position: Vec3<F64>,
  pub readonly velocity: Vec3<F64>,
}

pub fn Watch.new(tuning: Tuning, pull: Pull) -> Watch {
  Watch { tuning, position: pull.position(), velocity: pull.velocity(tuning) }
}

pub fn Watch.tick(edit self) {
  claim not (@energy() > old @energy())
  claim @tuning == old @tuning

  // A step that gains nothing is always taken, and any other leaves the watch as it was.
  spec step = (old self).stepped()
  claim identical(self, if step.energy() <= old @energy() { step } else { old self })

  // The step itself only loses energy. Rounding could outweigh that loss once the watch has all
  // but stopped, and then it stays where it is.
  next = @stepped()
  if next.energy() <= @energy() { self = next }
}

// A claim can't call `tick` itself, since that edits its watch.
pub fn ticked(watch: Watch) -> Watch {
  var next = copy watch
  next.tick()
  next
}

// In joules, counted from the watch hanging still.
pub fn Watch.energy(self) -> F64 {
  motion = @tuning.mass() * @velocity.length_squared() / 2.0
  height = @tuning.mass() * gravity * @position.z
  stretch = @stretch_at(@position)
  spring = @tuning.spring_rate() * (stretch * stretch - @tuning.sag() * @tuning.sag()) / 2.0
  motion + height + spring
}

// The part of the energy that's in moving round the hand, and in the height gained by leaning out.
// The rest is in the bounce along the chain.
pub fn Watch.sway_energy(self) -> F64 {
  chain = @chain_to(@position)
  sideways = @velocity.cross(chain.normalize_or_zero())
  @tuning.mass() * (sideways.length_squared() / 2.0 + gravity * (chain.length() + chain.z))
}

fn Watch.chain_to(self, place: Vec3<F64>) -> Vec3<F64> {
  place - vec3(0.0, 0.0, @tuning.hanging_length())
}

// The links are sprung both ways, so the stretch is less than zero when they're squeezed together.
fn Watch.stretch_at(self, place: Vec3<F64>) -> F64 {
  @chain_to(place).length() - @tuning.bare_length()
}

// The air acts at both ends of the step. A watch that turns round is at a standstill at only one of
// them, so every step loses something.
fn Watch.stepped(self) -> Watch { @slowed().coasted().slowed() }

fn Watch.slowed(self) -> Watch {
  Watch { ..self, velocity: @velocity * (1.0 - air_drag * tick_seconds / 2.0) }
}

// This is the discrete gradient method. The force over a step is chosen to do exactly the work that
// the chain gives up, so the energy doesn't change. That force depends on where the step ends, so
// the end is found by repeated guessing.
fn Watch.coasted(self) -> Watch {
  var next = self
  for _ in 0..solver_passes {
    acceleration = @chain_force(next.position) / @tuning.mass() - vec3(0.0, 0.0, gravity)
    next.velocity = @velocity + acceleration * tick_seconds
    next.position = @position + (@velocity + next.velocity) * (tick_seconds / 2.0)
  }

  next
}

// The chain's average pull while the watch moves from where it is to `end`.
fn Watch.chain_force(self, end: Vec3<F64>) -> Vec3<F64> {
  (before, after) = (@chain_to(@position), @chain_to(end))
  tension = @tuning.spring_rate() * (@stretch_at(@position) + @stretch_at(end)) / 2.0
  (before + after) * (-tension / (before.length() + after.length()))
}
