// A volunteer's head, drawn round the origin with a radius of one.
import browser
import math { pi, tau }
import vectors { Vec2, vec2 }
import ./brush { Pen, arc, disc, gold, ink, line, oval, ring, slab }
import ./cast { Person }

pub data Look {
  // Which way the eyes point on the canvas, with a length of up to one.
  gaze: Vec2<F64>,

  // How far the face is turned, from -1 for the left to 1 for the right.
  turn: F64,

  // From 0 for wide awake to 1 for asleep.
  droop: F64,

  is_asleep: Bool,
}

pub fn draw_front(pen: Pen, person: Person, look: Look) {
  draw_hair_behind(pen, person)
  disc(pen, person.skin, 0.0, 0.0, 1.0)
  pen.save()
  pen.clip()
  pen.translate(look.turn * 0.36, 0)
  draw_features(pen, person, look)
  pen.restore()
  draw_fringe(pen, person)
  draw_hat(pen, person)
}

pub fn draw_back(pen: Pen, person: Person, turn: F64) {
  draw_hair_behind(pen, person)
  for side in [-1.0, 1.0] {
    disc(pen, person.skin, side * 0.95, 0.15 - side * turn * 0.2, 0.2)
  }

  disc(pen, person.skin, 0.0, 0.0, 1.0)
  if person.hair == :bald {
    arc(pen, person.hair_color, 0.5, -turn * 0.1, -0.1, 0.78, 0.1 * pi, 0.9 * pi)
  } else {
    oval(pen, person.hair_color, -turn * 0.16, -0.1, 1.0, 0.98)
    arc(pen, "rgb(255 255 255 / 0.16)", 0.12, -turn * 0.16, -0.05, 0.7, 1.2 * pi, 1.7 * pi)
  }

  draw_hat(pen, person)
}

fn draw_features(pen: Pen, person: Person, look: Look) {
  for side in [-1.0, 1.0] {
    disc(pen, "rgb(225 80 90 / 0.25)", side * 0.58, 0.42, 0.19)
    draw_eye(pen, person, look, side * 0.37)
    if person.trim is :spectacles { ring(pen, gold, 0.06, side * 0.37, 0.0, 0.35) }
  }

  if person.trim is :top_hat { ring(pen, "#8d5f1f", 0.08, 0.37, 0.0, 0.37) }
  oval(pen, "rgb(120 50 30 / 0.3)", look.turn * 0.12, 0.36, 0.11, 0.08)
  draw_mouth(pen, person, look)
  if person.trim is :moustache {
    for side in [-1.0, 1.0] { oval(pen, person.hair_color, side * 0.22, 0.52, 0.26, 0.11) }
  }
}

fn draw_eye(pen: Pen, person: Person, look: Look, x: F64) {
  if look.is_asleep {
    arc(pen, ink, 0.08, x, -0.04, 0.23, 0.15 * pi, 0.85 * pi)
    return
  }

  lid = -0.31 + 0.46 * look.droop
  pen.save()
  oval(pen, "#fffdf8", x, 0.0, 0.28, 0.31)
  pen.clip()
  disc(pen, ink, x + look.gaze.x * 0.16, look.gaze.y * 0.16 + look.droop * 0.14, 0.14)
  slab(pen, person.skin, x - 0.4, -0.5, 0.8, lid + 0.5, 0.0)
  slab(pen, "rgb(90 40 70 / 0.25)", x - 0.4, -0.5, 0.8, lid + 0.5, 0.0)
  line(pen, ink, 0.06, [vec2(x - 0.3, lid), vec2(x + 0.3, lid)])
  pen.restore()
}

// A smile goes slack, then yawns, and at last snores. The critic never smiles.
fn draw_mouth(pen: Pen, person: Person, look: Look) {
  if look.is_asleep {
    oval(pen, "#5c2230", 0.0, 0.68, 0.1, 0.11)
  } else if look.droop > 0.3 {
    oval(pen, "#5c2230", 0.0, 0.7, 0.16, 0.24 * (look.droop - 0.15))
  } else if person == :critic {
    arc(pen, "#5c2230", 0.07, 0.0, 0.95, 0.3, 1.28 * pi, 1.72 * pi)
  } else {
    arc(pen, "#5c2230", 0.07, 0.0, 0.44, 0.28, 0.25 * pi, 0.75 * pi)
  }
}

fn draw_hair_behind(pen: Pen, person: Person) {
  color = person.hair_color
  match person.hair {
    :bob => slab(pen, color, -1.18, -1.1, 2.36, 1.95, 0.85)
    :bun => disc(pen, color, 0.0, -1.15, 0.45)
    :curls => for curl in 0..9 {
      angle = tau * (0.43 + 0.08 * F64(curl))
      disc(pen, color, angle.cos(), angle.sin(), 0.36)
    }
    :bald => for side in [-1.0, 1.0] { oval(pen, color, side * 0.92, -0.15, 0.26, 0.38) }
    :short => oval(pen, color, 0.0, -0.2, 1.07, 0.95)
  }
}

fn draw_fringe(pen: Pen, person: Person) {
  if person.hair == :bald { return }
  pen.fill_style = person.hair_color
  pen.begin_path()
  pen.arc(0, 0, 1.04, 1.06 * pi, 1.94 * pi)
  pen.quadratic_curve_to(0.5, -0.4, 0.25, -0.68)
  pen.quadratic_curve_to(-0.3, -0.4, -1.02, -0.2)
  pen.fill()
}

fn draw_hat(pen: Pen, person: Person) {
  match person.trim {
    :bowler => {
      oval(pen, "#3d3247", 0.0, -0.98, 0.78, 0.52)
      oval(pen, "#51435e", 0.0, -0.66, 1.18, 0.17)
    }
    :top_hat => {
      slab(pen, "#1a1420", -0.7, -1.85, 1.4, 1.2, 0.12)
      slab(pen, "#d8404f", -0.7, -1.08, 1.4, 0.28, 0.0)
      oval(pen, "#332a3d", 0.0, -0.7, 1.2, 0.16)
    }
    :feather => {
      arc(pen, gold, 0.13, 0.0, 0.75, 1.62, 1.31 * pi, 1.69 * pi)
      arc(pen, "#f4e6f0", 0.22, 1.4, -0.85, 0.8, pi, 1.38 * pi)
    }
    :plain | :spectacles | :moustache => {}
  }
}

// Three Zs drift up from a sleeper, and fade as they go.
pub fn draw_snores(pen: Pen, seconds: F64) {
  for letter in 0..3 {
    age = (seconds * 0.3 + F64(letter) / 3.0).floor_mod(1.0)
    corner = vec2(0.7 + 1.0 * age, -0.9 - 1.6 * age)
    size = 0.18 + 0.24 * age
    z = [vec2(0.0, 0.0), vec2(1.0, 0.0), vec2(0.0, 1.0), vec2(1.0, 1.0)]
    line(pen, "rgb(190 215 255 / {(age * pi).sin()})", 0.09, z.map(point => corner + point * size))
  }
}
