// The few strokes from which every picture is made.
import browser
import math { tau }
import vectors { Vec2 }

pub type Pen = CanvasRenderingContext2D

pub const gold = "#e9bd62"
pub const ink = "#231420"
pub const ivory = "#fbf1da"

// Fits the canvas's pixels to its size on the page, and returns a pen that works in the page's.
pub fn fresh_pen(canvas: HTMLCanvasElement) -> Pen? {
  ratio = min(window.device_pixel_ratio, 2.0)
  width = (F64(canvas.client_width) * ratio).to_int_clamped(0, 8192)
  height = (F64(canvas.client_height) * ratio).to_int_clamped(0, 8192)
  if width == 0 or height == 0 { return none }
  if canvas.width != width { canvas.width = width }
  if canvas.height != height { canvas.height = height }
  pen = try canvas.get_context("2d")
  pen.set_transform(ratio, 0, 0, ratio, 0, 0)
  pen.line_cap = :round
  pen.line_join = :round
  pen
}

// Draws with `origin` as zero and `scale` pixels as one.
pub fn placed(pen: Pen, origin: Vec2<F64>, scale: F64, draw: fn()) {
  pen.save()
  pen.translate(origin.x, origin.y)
  pen.scale(scale, scale)
  draw()
  pen.restore()
}

pub fn oval(pen: Pen, color: Str, x: F64, y: F64, across: F64, down: F64) {
  pen.fill_style = color
  pen.begin_path()
  pen.ellipse(x, y, across, down, 0, 0, tau)
  pen.fill()
}

pub fn disc(pen: Pen, color: Str, x: F64, y: F64, radius: F64) {
  oval(pen, color, x, y, radius, radius)
}

pub fn slab(pen: Pen, color: Str, x: F64, y: F64, width: F64, height: F64, corner: F64) {
  pen.fill_style = color
  pen.begin_path()
  pen.round_rect(x, y, width, height, corner)
  pen.fill()
}

pub fn stroke(pen: Pen, color: Str, width: F64) {
  pen.stroke_style = color
  pen.line_width = width
  pen.stroke()
}

pub fn arc(pen: Pen, color: Str, width: F64, x: F64, y: F64, radius: F64, from: F64, to: F64) {
  pen.begin_path()
  pen.arc(x, y, radius, from, to)
  stroke(pen, color, width)
}

pub fn ring(pen: Pen, color: Str, width: F64, x: F64, y: F64, radius: F64) {
  arc(pen, color, width, x, y, radius, 0.0, tau)
}

pub fn trace_path(pen: Pen, points: [Vec2<F64>]) {
  pen.begin_path()
  for point in points { pen.line_to(point.x, point.y) }
}

pub fn line(pen: Pen, color: Str, width: F64, points: [Vec2<F64>]) {
  trace_path(pen, points)
  stroke(pen, color, width)
}

pub fn shape(pen: Pen, color: Str, points: [Vec2<F64>]) {
  trace_path(pen, points)
  pen.fill_style = color
  pen.fill()
}

// A round light that fades from `color` to `edge`, which should be that color made clear.
pub fn glow(pen: Pen, color: Str, edge: Str, x: F64, y: F64, radius: F64) {
  light = pen.create_radial_gradient(x, y, 0, x, y, radius)
  light.add_color_stop(0, color)
  light.add_color_stop(1, edge)
  pen.fill_style = light
  pen.fill_rect(x - radius, y - radius, 2.0 * radius, 2.0 * radius)
}
