// The canvases, each of which is painted again at every frame.
import browser
import ./dragging
import ./picture/brush { fresh_pen }
import ./picture/camera { Camera, Lens }
import ./picture/cast
import ./picture/stage
import ./rules/audience { Volunteer, swings_to_sleep }
import ./theatre

fn paint_stage(canvas: HTMLCanvasElement) {
  loop {
    if fresh_pen(canvas) is some(pen) {
      camera = Camera { width: F64(canvas.client_width), height: F64(canvas.client_height) }
      theatre.lend_scene(scene => stage.draw(pen, camera, scene))
    }

    _ = await Window.next_frame()
  }
}

fn balcony(event: PointerEvent) -> Lens {
  :balcony(Camera { width: event.width, height: event.height })
}

// A finger on the watch pulls it, and a finger anywhere else still scrolls the page.
pub view Stage() {
  <canvas
    id="stage"
    role="img"
    aria-label="The stage, where a watch hangs on a stretchy chain inside a ring of volunteers"
    class.can-grab={dragging.can_grab}
    class.dragging={dragging.is_dragging}
    on.pointerdown={dragging.press(event, balcony(event))}
    on.pointermove={dragging.move(event, balcony(event))}
    on.pointerup={dragging.lift(event)}
    on.pointercancel={dragging.lose(event)}
    on.touchstart={if dragging.is_dragging { event.prevent_default() }}
    on.mount={await paint_stage(element)}
  ></canvas>
  <ul class="sr-only" aria-label="Volunteers">
    for index, volunteer in theatre.performance.audience.volunteers key index {
      <li>"{cast.person(theatre.act, index).title}: {condition(volunteer)}"</li>
    }
  </ul>
}

fn condition(volunteer: Volunteer) -> Text {
  if volunteer.is_asleep() { "asleep" } else { "{volunteer.drowsiness} of {swings_to_sleep}" }
}
