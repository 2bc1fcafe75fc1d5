// The parts of the stage that never move: the curtain, the boards, the rug and the light.
import browser
import math { pi }
import vectors { Vec2, Vec3, vec2 }
import ../rules/pull { direction }
import ./brush { Pen, disc, glow, gold, line, placed, shape, stroke, trace_path }
import ./camera { Camera, on_floor }

const back_of_stage = 0.62
const rug_radius = 0.31

pub fn draw(pen: Pen, camera: Camera) {
  hem = camera.project(on_floor(vec2(0.0, back_of_stage))).y
  draw_boards(pen, camera, hem)
  draw_curtain(pen, camera, hem)
  draw_pool_of_light(pen, camera)
  draw_rug(pen, camera)
  draw_spotlight(pen, camera)
}

fn draw_boards(pen: Pen, camera: Camera, hem: F64) {
  wood = pen.create_linear_gradient(0, hem, 0, camera.height)
  wood.add_color_stop(0, "#1d0f12")
  wood.add_color_stop(0.45, "#4a2a1e")
  wood.add_color_stop(1, "#38201a")
  pen.fill_style = wood
  pen.fill_rect(0, 0, camera.width, camera.height)
  for board in -20..=20 {
    x = (F64(board) + 0.5) * 0.085
    ends = [vec2(x, back_of_stage), vec2(x, -1.2)].map(end => camera.project(on_floor(end)))
    line(pen, "rgb(15 5 8 / 0.4)", 1.2, ends)
  }
}

fn draw_curtain(pen: Pen, camera: Camera, hem: F64) {
  var left = -10.0, fold = 0.0
  while left < camera.width {
    // Folds of uneven width look like cloth, where even ones look like pipes.
    width = 40.0 + 13.0 * (fold * 2.4).sin()
    velvet = pen.create_linear_gradient(left, 0, left + width, 0)
    velvet.add_color_stop(0, "#2c0713")
    velvet.add_color_stop(0.55, "#701629")
    velvet.add_color_stop(1, "#350916")
    pen.fill_style = velvet
    pen.begin_path()
    pen.rect(left, 0, width + 1.0, hem + 0.5)
    pen.ellipse(left + width / 2.0, hem, width / 2.0, 6, 0, 0, pi)
    pen.fill()
    pen.begin_path()
    pen.ellipse(left + width / 2.0, hem, width / 2.0, 6, 0, 0, pi)
    stroke(pen, "#8a6430", 2.5)
    left += width
    fold += 1.0
  }
}

fn draw_pool_of_light(pen: Pen, camera: Camera) {
  middle = on_floor(vec2(0.0, -0.03))
  placed(pen, camera.project(middle), camera.scale_at(middle), () => {
    pen.scale(1, 0.62)
    glow(pen, "rgb(255 185 110 / 0.6)", "rgb(255 185 110 / 0)", 0.0, 0.0, 0.72)
  })
}

fn floor_circle(camera: Camera, radius: F64) -> List<Vec2<F64>> {
  List.filled_by(73, i => camera.project(on_floor(direction(i * 5) * radius)))
}

fn draw_rug(pen: Pen, camera: Camera) {
  shape(pen, "#2a1a45", floor_circle(camera, rug_radius))
  line(pen, "#b98c45", 2.0, floor_circle(camera, rug_radius))
  shape(pen, "#120d29", floor_circle(camera, rug_radius - 0.03))
  line(pen, "#7c5f3c", 1.0, floor_circle(camera, rug_radius - 0.03))
  for degrees in 0..360 by 10 {
    stud = camera.project(on_floor(direction(degrees) * (rug_radius - 0.015)))
    disc(pen, gold, stud.x, stud.y, if degrees % 30 == 0 { 1.8 } else { 0.9 })
  }
}

fn draw_spotlight(pen: Pen, camera: Camera) {
  middle = camera.project(Vec3.zero())
  reach = camera.scale_at(Vec3.zero())
  left = camera.project(on_floor(vec2(-0.46, 0.0)))
  right = camera.project(on_floor(vec2(0.46, 0.0)))
  beam = pen.create_linear_gradient(0, 0, 0, left.y)
  beam.add_color_stop(0, "rgb(255 214 160 / 0.16)")
  beam.add_color_stop(1, "rgb(255 214 160 / 0)")
  trace_path(pen, [left, vec2(middle.x, middle.y - 0.85 * reach), right])
  pen.fill_style = beam
  pen.fill()

  far_corner = camera.width.hypot(camera.height) / 2.0
  glow(pen, "rgb(8 2 10 / 0)", "rgb(8 2 10 / 0.85)", middle.x, middle.y, far_corner * 1.1)
}
