// The canvases, each of which is painted again at every frame.
import browser
import ./picture/brush { fresh_pen }
import ./picture/camera { Camera }
import ./picture/cast
import ./picture/stage
import ./rules/audience { Volunteer, swings_to_sleep }
import ./theatre

fn paint_stage(canvas: HTMLCanvasElement) {
  loop {
    if fresh_pen(canvas) is some(pen) {
      camera = Camera { width: F64(canvas.client_width), height: F64(canvas.client_height) }
      theatre.lend_scene(scene => stage.draw(pen, camera, scene))
    }

    _ = await Window.next_frame()
  }
}

pub view Stage() {
  <canvas
    id="stage"
    role="img"
    aria-label="The stage, where a watch hangs on a stretchy chain inside a ring of volunteers"
    on.mount={await paint_stage(element)}
  ></canvas>
  <ul class="sr-only" aria-label="Volunteers">
    for index, volunteer in theatre.performance.audience.volunteers key index {
      <li>"{cast.person(theatre.act, index).title}: {condition(volunteer)}"</li>
    }
  </ul>
}

fn condition(volunteer: Volunteer) -> Text {
  if volunteer.is_asleep() { "asleep" } else { "{volunteer.drowsiness} of {swings_to_sleep}" }
}
