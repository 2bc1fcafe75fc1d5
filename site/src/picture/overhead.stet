// The view from the rafters, in which the star isn't foreshortened and every face can be seen.
import browser
import math { pi, tau }
import vectors { Vec2 }
import ../rules/audience { runs_across, swings_to_sleep }
import ../rules/gauge { Heading }
import ../rules/pull { direction }
import ../rules/star { Spoke }
import ./brush { Pen, arc, disc, gold, ivory, line, placed, ring }
import ./camera { Plan }
import ./cast
import ./head { Look }
import ./scene { Scene }
import ./trail

// These are in meters. The ring is drawn tighter than it is, to leave more room for the star.
const rug_radius = 0.208
const ring_radius = 0.25
const head_radius = 0.024

pub fn draw(pen: Pen, plan: Plan, scene: Scene) {
  pen.clear_rect(0, 0, plan.size, plan.size)
  middle = plan.project(Vec2.zero())
  disc(pen, "#120d29", middle.x, middle.y, rug_radius * plan.scale())
  ring(pen, "#7c5f3c", 1.0, middle.x, middle.y, rug_radius * plan.scale())
  if scene.performance.requested_star() is some(star) {
    for spoke in star.spokes { draw_spoke(pen, plan, spoke) }
  }

  if scene.performance.closing_hint() is some(hint) { draw_closing_line(pen, plan, hint.line) }

  heading = scene.performance.audience.swings.last()?.heading
  if heading is some(latest) { draw_heading(pen, plan, scene, latest) }
  trail.draw_chalk(pen, scene.sketch, place => plan.project(place))
  trail.draw(pen, scene.performance.trail, place => plan.project(place))
  for index in 0..scene.droops.size { draw_volunteer(pen, plan, scene, index) }

  watch = plan.project(scene.watch.xy())
  disc(pen, "#8d5f1f", watch.x, watch.y, 8.0)
  disc(pen, gold, watch.x, watch.y, 7.0)
  disc(pen, ivory, watch.x, watch.y, 4.5)
}

fn spoke_ends(plan: Plan, heading: Heading) -> List<Vec2<F64>> {
  [1.0, -1.0].map(side => plan.project(direction(heading) * (side * rug_radius)))
}

// The trail covers much of a filled spoke, so it has a lamp at each end too.
fn draw_spoke(pen: Pen, plan: Plan, spoke: Spoke) {
  ends = spoke_ends(plan, spoke.line)
  if not spoke.is_filled { return line(pen, "rgb(233 189 98 / 0.3)", 1.5, ends) }
  line(pen, gold, 2.5, ends)
  for end in ends { disc(pen, gold, end.x, end.y, 4.0) }
}

// The spoke that the hint names is broader than the others, and white.
fn draw_closing_line(pen: Pen, plan: Plan, heading: Heading) {
  ends = spoke_ends(plan, heading)
  line(pen, ivory, 6.0, ends)
  for end in ends { disc(pen, ivory, end.x, end.y, 7.0) }
}

// The line of the latest swing is dashed, and those whose view it crossed are lit.
fn draw_heading(pen: Pen, plan: Plan, scene: Scene, heading: Heading) {
  end = direction(heading) * rug_radius
  pen.set_line_dash([3, 5])
  line(pen, "rgb(251 241 218 / 0.5)", 1.0, [plan.project(end), plan.project(-end)])
  pen.set_line_dash(List<F64>())
  for volunteer in scene.performance.audience.volunteers {
    if not runs_across(heading, volunteer.seat) { continue }
    face = plan.project(direction(volunteer.seat) * ring_radius)
    disc(pen, "rgb(242 120 159 / 0.55)", face.x, face.y, 2.0 * head_radius * plan.scale())
  }
}

fn draw_volunteer(pen: Pen, plan: Plan, scene: Scene, index: Int) {
  volunteer = scene.performance.audience.volunteers[index]
  face = plan.project(direction(volunteer.seat) * ring_radius)
  gaze = (plan.project(scene.watch.xy()) - face).normalize_or_zero()
  look = Look {
    gaze,
    turn: if volunteer.is_asleep() { 0.0 } else { gaze.x * 0.5 },
    droop: scene.droops[index],
    is_asleep: volunteer.is_asleep(),
  }

  placed(pen, face, head_radius * plan.scale(), () => {
    disc(pen, if look.is_asleep { "#3a4a8c" } else { "#54405c" }, 0.0, 0.0, 1.42)
    draw_tally(pen, volunteer.drowsiness)
    head.draw_front(pen, cast.person(scene.performance.act, index), look)
  })
}

// An arc lights for each swing that has crossed this volunteer's view, clockwise from the top.
fn draw_tally(pen: Pen, drowsiness: Int) {
  share = tau / F64(swings_to_sleep)
  for lamp in 0..swings_to_sleep {
    from = F64(lamp) * share - pi / 2.0
    color = if lamp < drowsiness { gold } else { "#3b2636" }
    arc(pen, color, 0.2, 0.0, 0.0, 1.62, from + 0.13, from + share - 0.13)
  }
}
