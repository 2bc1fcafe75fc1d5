// The hypnotist's hand, his chain and his watch.
import browser
import math { pi, tau }
import vectors { Vec2, vec2 }
import ../rules/pull { direction }
import ../rules/tuning { Tuning }
import ./brush {
  Pen, arc, disc, glow, gold, ink, ivory, line, oval, placed, ring, shape, slab, stroke,
}

// In meters. A heavier watch is a bigger one.
pub fn radius(tuning: Tuning) -> F64 { 0.042 * (F64(tuning.weight) / 80.0).cbrt() }

// A longer chain has more links, and a stiffer one has thicker ones. They part as it stretches.
pub fn draw_chain(pen: Pen, tuning: Tuning, from: Vec2<F64>, to: Vec2<F64>, scale: F64) {
  links = tuning.length / 14
  step = (to - from) / F64(links)
  thickness = scale * (0.001 + F64(tuning.stiffness) * 0.000011)
  length = step.length() * 0.62
  width = scale * 0.0058 * min(scale * 0.017 / max(step.length(), 1.0), 1.3)
  for link in 0..links {
    middle = from + step * (F64(link) + 0.5)
    is_edge_on = link % 2 == 1
    pen.begin_path()
    across = if is_edge_on { width * 0.15 } else { width }
    pen.ellipse(middle.x, middle.y, length, across, step.y.atan2(step.x), 0, tau)
    stroke(pen, if is_edge_on { "#b98533" } else { "#f5d488" }, thickness)
  }
}

// The watch's bow, which the chain is tied to, is this many radii from its middle.
pub const bow_height = 1.45

// `lean` is in radians, and the watch's long hand shows `seconds`.
pub fn draw_watch(pen: Pen, middle: Vec2<F64>, size: F64, lean: F64, seconds: F64) {
  placed(pen, middle, size, () => {
    glow(pen, "rgb(255 214 130 / 0.4)", "rgb(255 214 130 / 0)", 0.0, 0.0, 2.3)
    pen.rotate(lean)
    ring(pen, gold, 0.08, 0.0, -1.3, 0.2)
    slab(pen, "#c7933c", -0.16, -1.22, 0.32, 0.3, 0.07)
    disc(pen, "#8d5f1f", 0.0, 0.0, 1.0)
    disc(pen, gold, -0.02, -0.03, 0.95)
    disc(pen, "#9a6b26", 0.0, 0.0, 0.83)
    disc(pen, ivory, 0.0, 0.0, 0.79)
    draw_dial(pen, seconds)
    arc(pen, "rgb(255 255 255 / 0.8)", 0.06, 0.0, 0.0, 0.9, pi * 1.1, pi * 1.4)
  })
}

fn draw_dial(pen: Pen, seconds: F64) {
  spiral = List.filled_by(60, i => direction(i * 18) * (F64(i) * 0.0085))
  line(pen, "rgb(140 40 80 / 0.4)", 0.06, spiral)
  for hour in 0..12 {
    line(pen, ink, 0.05, [direction(hour * 30) * 0.6, direction(hour * 30) * 0.71])
  }

  angle = seconds / 60.0 * tau
  line(pen, ink, 0.08, [Vec2.zero(), direction(210) * 0.38])
  line(pen, ink, 0.05, [Vec2.zero(), vec2(angle.sin(), -angle.cos()) * 0.62])
  disc(pen, "#9a6b26", 0.0, 0.0, 0.08)
}

// The glove and its cuff rise less than this many meters above the pinch.
pub const hand_height = 0.115

// A gloved hand reaches in from the upper right, and pinches the chain at `pinch`.
pub fn draw_hand(pen: Pen, pinch: Vec2<F64>, scale: F64) {
  placed(pen, pinch, scale * 0.01, () => {
    pen.rotate(-0.42)
    shape(pen, "#150e1f", [
      vec2(15.0, -6.2), vec2(200.0, -22.0), vec2(200.0, 12.0), vec2(15.0, 3.2),
    ])
    line(pen, "#40305a", 0.5, [vec2(15.5, -6.0), vec2(200.0, -21.8)])
    slab(pen, "#d9d0cc", 12.4, -5.4, 3.4, 7.8, 0.6)
    disc(pen, gold, 14.1, 0.4, 0.7)
    draw_finger(pen, vec2(8.5, -4.0), vec2(6.6, -8.4), vec2(3.4, -9.4))
    draw_finger(pen, vec2(8.0, -3.4), vec2(4.4, -7.4), vec2(1.0, -7.2))
    draw_finger(pen, vec2(7.5, -2.8), vec2(2.6, -6.2), vec2(-0.6, -4.4))
    draw_finger(pen, vec2(8.0, 0.4), vec2(4.0, 2.6), vec2(0.4, 0.7))
    draw_finger(pen, vec2(7.0, -2.0), vec2(1.4, -4.4), vec2(0.0, -0.8))
    oval(pen, "#fbf5ee", 8.8, -1.5, 4.2, 3.4)
    for y in [-3.0, -1.8, -0.6] {
      line(pen, "#cbbdbd", 0.25, [vec2(7.6, y), vec2(10.8, y * 0.7 - 0.4)])
    }
  })
}

fn draw_finger(pen: Pen, root: Vec2<F64>, knuckle: Vec2<F64>, tip: Vec2<F64>) {
  pen.begin_path()
  pen.move_to(root.x, root.y)
  pen.quadratic_curve_to(knuckle.x, knuckle.y, tip.x, tip.y)
  stroke(pen, "#a8969e", 2.2)
  stroke(pen, "#fbf5ee", 1.8)
}
