// A volunteer on a stool, as seen from the balcony.
import browser
import vectors { Vec3, vec2 }
import ../rules/audience { swings_to_sleep }
import ../rules/pull { direction }
import ./brush { Pen, disc, gold, line, oval, placed, slab }
import ./camera { Camera, on_floor }
import ./cast { Person }
import ./head { Look }
import ./scene { Scene }

// These are in meters.
const ring_radius = 0.385
const head_radius = 0.033

// From here down, lengths are in head radii.
const head_height = 3.7

pub fn seat_place(scene: Scene, index: Int) -> Vec3<F64> {
  on_floor(direction(scene.performance.audience.volunteers[index].seat) * ring_radius)
}

pub fn draw(pen: Pen, camera: Camera, scene: Scene, index: Int) {
  volunteer = scene.performance.audience.volunteers[index]
  person = cast.person(scene.performance.act, index)
  seat = seat_place(scene, index)
  (foot, size) = (camera.project(seat), camera.scale_at(seat) * head_radius)
  facing = (scene.watch.xy() - seat.xy()).normalize_or_zero()
  shows_back = direction(volunteer.seat).y < -0.6
  to_watch = camera.project(scene.watch) - (foot - vec2(0.0, head_height * size))
  look = Look {
    gaze: to_watch / max(to_watch.length(), 2.5 * size),
    turn: if volunteer.is_asleep() { -direction(volunteer.seat).x * 0.5 } else { facing.x },
    droop: scene.droops[index],
    is_asleep: volunteer.is_asleep(),
  }

  placed(pen, foot, size, () => {
    draw_body(pen, person, -direction(volunteer.seat).x, shows_back)
    if volunteer.drowsiness > 0 and not look.is_asleep { draw_tally(pen, volunteer.drowsiness) }
    pen.translate(0, -head_height)
    if look.is_asleep { head.draw_snores(pen, scene.clock + F64(index) * 0.7) }
    nod(pen, look.droop, scene.clock, index)
    if shows_back {
      head.draw_back(pen, person, look.turn)
    } else {
      head.draw_front(pen, person, look)
    }
  })
}

// The head sinks and tips over as its owner tires, and a sleeper's rises with each breath.
fn nod(pen: Pen, droop: F64, seconds: F64, index: Int) {
  slump = droop.powi(4)
  side = if index % 2 == 0 { 1.0 } else { -1.0 }
  pen.translate(side * slump * 0.2, slump * (0.3 + 0.06 * (seconds * 1.6 + F64(index)).sin()))
  pen.rotate(side * slump * 0.36)
}

// The knees point by `turn`, from -1 for the left to 1 for the right.
fn draw_body(pen: Pen, person: Person, turn: F64, shows_back: Bool) {
  oval(pen, "rgb(10 3 8 / 0.45)", 0.0, 0.0, 1.6, 0.6)
  if shows_back { draw_legs(pen, turn, -0.35) }
  for side in [-1.0, 1.0] {
    line(pen, "#8a6430", 0.16, [vec2(side * 0.7, -1.0), vec2(side * 0.9, 0.1)])
  }

  oval(pen, "#7d1c30", 0.0, -1.0, 1.2, 0.42)
  if not shows_back { draw_legs(pen, turn, 0.2) }
  slab(pen, person.coat, -0.95, -2.95, 1.9, 2.05, 0.75)
  if shows_back { return }
  for side in [-1.0, 1.0] {
    hand = vec2(side * 0.35 + turn * 0.75, -1.25)
    arm = [vec2(side * 0.72, -2.35), vec2(side * 0.85 + turn * 0.15, -1.6), hand]
    line(pen, person.coat, 0.5, arm)
    line(pen, "rgb(20 5 20 / 0.2)", 0.5, arm)
    disc(pen, person.skin, hand.x, hand.y, 0.24)
  }
}

fn draw_legs(pen: Pen, turn: F64, floor: F64) {
  for side in [-1.0, 1.0] {
    x = side * (0.4 - 0.15 * turn.abs()) + turn * 1.15
    line(pen, "#2e2540", 0.52, [
      vec2(side * 0.35, -1.25),
      vec2(x, floor - 1.15),
      vec2(x, floor - 0.2),
    ])
    oval(pen, "#120b14", x + turn * 0.15, floor, 0.38, 0.22)
  }
}

// A lamp on the coat lights for each swing that has crossed this volunteer's view.
fn draw_tally(pen: Pen, drowsiness: Int) {
  y = -2.0
  slab(pen, "rgb(15 6 16 / 0.8)", -1.12, y - 0.24, 2.24, 0.48, 0.24)
  for lamp in 0..swings_to_sleep {
    x = (F64(lamp) - F64(swings_to_sleep - 1) / 2.0) * 0.42
    disc(pen, if lamp < drowsiness { gold } else { "rgb(255 240 220 / 0.22)" }, x, y, 0.14)
  }
}
