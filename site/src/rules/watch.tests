import vectors { vec3 }
import ./plays { in_tune }
import ./pull { Pull }
import ./tuning { Tuning }

const too_stiff = Tuning { weight: 80, length: 300, stiffness: 130 }
const mostly_down = Pull { down: 80, aside: 15, bearing: 0, twist: 30 }

// The watch at every tick.
fn flight(tuning: Tuning, pull: Pull, seconds: Int, air: Air = usual_air) -> List<Watch> {
  var watch = Watch(tuning, pull, air: air), moments = List<Watch>()
  for _ in 0..seconds * ticks_per_second {
    moments.push(watch)
    watch.tick()
  }

  moments
}

fn sway_share(watch: Watch) -> F64 { watch.sway_energy() / watch.energy() }

// How many times a value climbs through zero.
fn cycles(values: [F64]) -> Int {
  var count = 0
  for i in 1..values.size {
    if values[i - 1] < 0.0 <= values[i] { count += 1 }
  }

  count
}

// The same watch by Newton's laws and very small steps, sharing no code with the real one.
fn plainly_after(tuning: Tuning, pull: Pull, drag: F64, seconds: Int) -> vectors.Vec3<F64> {
  (mass, rate) = (F64(tuning.weight) / 1000.0, F64(tuning.stiffness) * 0.0981)
  bare = F64(tuning.length) / 1000.0
  hand = vec3(0.0, 0.0, bare + mass * 9.81 / rate)
  var position = pull.position(), velocity = pull.velocity(tuning)
  for _ in 0..seconds * 20_000 {
    up_chain = hand - position
    force = up_chain * (rate * (1.0 - bare / up_chain.length()))
    velocity += (force / mass - vec3(0.0, 0.0, 9.81) - velocity * drag) / 20_000.0
    position += velocity / 20_000.0
  }

  position
}

test "a pull straight down stores the energy of a spring, and all of it is bounce" {
  watch = Watch(in_tune, Pull { down: 50, aside: 0, bearing: 0, twist: 0 })
  expect watch.energy().is_near(7.848 * 0.05 * 0.05 / 2.0, 1e-12)
  expect watch.sway_energy().is_near(0.0, 1e-12)
}

// The model above takes its first velocity from the pull, so that's checked here.
test "a full twist sends a slightly pulled watch round in a circle" (tuning: Tuning) {
  twist = each(100, -100)
  moments = flight(tuning, Pull { down: 0, aside: 10, bearing: 30, twist }, 2)
  expect moments.all(watch => watch.position.xy().length().is_near(0.01, 0.0002))

  // A twist above zero is counterclockwise.
  expect (moments[0].position.xy().cross(moments[1].position.xy()) > 0.0) == (twist > 0)
}

// The work is added up along a straight line from rest, with no formula for the energy.
test "a watch's first energy is the work done to pull and flick it" (tuning: Tuning, pull: Pull) {
  (mass, rate) = (F64(tuning.weight) / 1000.0, F64(tuning.stiffness) * 0.0981)
  bare = F64(tuning.length) / 1000.0
  stride = pull.position() / 500.0
  var work = mass * pull.velocity(tuning).length_squared() / 2.0
  for i in 0..500 {
    up_chain = vec3(0.0, 0.0, bare + mass * 9.81 / rate) - stride * (F64(i) + 0.5)
    force = up_chain * (rate * (1.0 - bare / up_chain.length())) - vec3(0.0, 0.0, mass * 9.81)
    work -= force.dot(stride)
  }

  expect Watch(tuning, pull).energy().is_near(work, 1e-6)
}

test "the watch follows Newton's laws in any air" (tuning: Tuning, pull: Pull, any_air: Air) {
  air = each(any_air, 0, 8, 50)
  var watch = Watch(tuning, pull, air: air)
  for _ in 0..ticks_per_second { watch.tick() }
  expect (watch.position - plainly_after(tuning, pull, 0.001 * F64(air), 1)).length() < 0.005
}

test "each second, the air takes the share of a bounce's energy that it's set to" {
  air = Air(each(0..=50))
  moments = flight(in_tune, Pull { down: 80, aside: 0, bearing: 0, twist: 0 }, 21, air: air)
  left = moments[20 * ticks_per_second].energy() / moments[0].energy()
  expect left.is_near((-0.02 * F64(air)).exp(), 0.001)
}

// Saved bests replay only if the usual drag is the same to the last bit.
expect F64(usual_air) / 1000.0 == 0.008
expect Watch(in_tune, mostly_down).air == usual_air

// The smallest pull, of one millimeter, has several times the energy that this lets off.
test "a moving watch loses energy without the check in tick" (tuning: Tuning, pull: Pull) {
  for watch in flight(tuning, pull, 3) {
    if watch.energy() > 1e-7 { expect watch.stepped().energy() < watch.energy() }
  }
}

// One dropped step would freeze the watch for good, since the next try is the same step.
test "no step is trimmed or dropped in the longest act, with the sliders at their ends" {
  tuning = Tuning { weight: each(50, 120), length: each(240, 360), stiffness: each(50, 150) }
  var watch =
    Watch(tuning, Pull { down: each(-60, 120), aside: 150, bearing: 90, twist: each(0, 100) })
  for _ in 0..100 * ticks_per_second {
    energy = watch.energy()
    expect watch.stepped().energy() < energy
    watch.tick()
    expect watch.energy() < energy
  }
}

// Rounding counts for most against the smallest pulls, and the solver's error against the hardest.
test "in no air, the thinnest or the thickest, the watch never sticks before the curtain" {
  set_time_limit(120s)
  tuning = Tuning { weight: each(50, 120), length: each(240, 360), stiffness: each(50, 150) }
  pull = each(
    Pull { down: 1, aside: 0, bearing: 0, twist: 0 },
    Pull { down: 0, aside: 1, bearing: 0, twist: 0 },
    Pull { down: 120, aside: 0, bearing: 0, twist: 0 },
    Pull { down: 120, aside: 150, bearing: 90, twist: 0 },
    Pull { down: -60, aside: 150, bearing: 90, twist: 100 },
  )
  moments = flight(tuning, pull, 90, air: each(0, 1, 50))
  for i in 1..moments.size { expect moments[i] != moments[i - 1] }
}

test "with no air, the watch keeps moving and keeps its energy" (tuning: Tuning, pull: Pull) {
  moments = flight(tuning, pull, 90, air: 0)
  for i in 1..moments.size {
    expect moments[i] != moments[i - 1] or (pull.down, pull.aside) == (0, 0)
    expect moments[0].energy() * 0.9999 - 1e-15 <= moments[i].energy() <= moments[i - 1].energy()
  }
}

// A plain bounce comes to a dead stop twice a cycle, which is where rounding could freeze it.
test "a plain bounce never sticks" {
  down = each(1, 37, 80, 120)
  moments = flight(in_tune, Pull { down, aside: 0, bearing: 0, twist: 0 }, 120)
  for i in 1..moments.size { expect moments[i].energy() < moments[i - 1].energy() }
}

test "neither sway nor bounce is ever less than nothing" (tuning: Tuning, pull: Pull) {
  for watch in flight(tuning, pull, 2) {
    expect -1e-12 <= watch.sway_energy() <= watch.energy() + 1e-12
  }
}

test "a small motion keeps the time that its tuning gives" {
  moments = flight(too_stiff, Pull { down: 5, aside: 5, bearing: 0, twist: 0 }, 45)

  // A bounce takes 0.498 seconds, and a swing 1.206.
  expect cycles(moments.map(watch => watch.position.z)) == 91
  expect cycles(moments.map(watch => watch.position.x)) == 37
}

test "in tune, the bounce turns into a swing and comes back" {
  shares = flight(in_tune, mostly_down, 12).map(sway_share)
  swinging = shares.find_where(share => share > 0.95) else panic("it never swung")
  expect shares[0] < 0.05 and shares[swinging..].any(share => share < 0.05)
}

test "out of tune, most of a gentle bounce stays a bounce" {
  tuning = Tuning { ..in_tune, stiffness: each(50, 130, 150) }
  expect flight(tuning, mostly_down, 30).all(watch => sway_share(watch) < 0.1)
}

test "far out of tune, a hard pull still trades bounce for sway" {
  shares =
    flight(too_stiff, Pull { down: 120, aside: 150, bearing: 0, twist: 30 }, 10).map(sway_share)
  expect shares[0] < 0.2 and shares.any(share => share > 0.6)
}

test "a watch that hangs still stays still" (tuning: Tuning) {
  still = Pull { down: 0, aside: 0, bearing: 0, twist: 0 }
  expect flight(tuning, still, 1, air: each(usual_air, 0))
    .all(watch => watch.position.length() < 1e-9)
}
