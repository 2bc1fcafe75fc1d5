// The line that the watch leaves on the floor.
import browser
import vectors { Vec2 }
import ../rules/performance { Mark, marks_per_second }
import ./brush { Pen, line }

// The color moves on with time, so that each arm of the star has its own.
pub fn draw(pen: Pen, marks: [Mark], to_canvas: fn(Vec2<F64>) -> Vec2<F64>) {
  pen.save()
  pen.line_cap = :butt
  for first in 0..marks.size by marks_per_second {
    last = min(first + marks_per_second + 1, marks.size)
    points = marks[first..last].map(mark => to_canvas(mark.place))
    hue = 45.0 - 3.2 * F64(first / marks_per_second)
    line(pen, "hsl({hue} 95% 55% / 0.13)", 4.5, points)
    line(pen, "hsl({hue} 90% 68% / 0.85)", 1.1, points)
  }

  pen.restore()
}

pub fn draw_chalk(pen: Pen, marks: [Mark], to_canvas: fn(Vec2<F64>) -> Vec2<F64>) {
  line(pen, "rgb(205 215 255 / 0.5)", 1.0, marks.map(mark => to_canvas(mark.place)))
}
