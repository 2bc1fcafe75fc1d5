// The canvases, each of which is painted again at every frame.
import browser
import ./dragging
import ./picture/brush { fresh_pen }
import ./picture/camera { Camera, Lens, Plan }
import ./picture/cast
import ./picture/overhead
import ./picture/stage
import ./rules/audience { Volunteer, swings_to_sleep }
import ./theatre

type Viewpoint = balcony | rafters

fn lens(viewpoint: Viewpoint, width: F64, height: F64) -> Lens {
  match viewpoint {
    :balcony => :balcony(Camera { width, height })
    :rafters => :rafters(Plan { size: width })
  }
}

fn paint(canvas: HTMLCanvasElement, viewpoint: Viewpoint) {
  pen = fresh_pen(canvas) else return
  theatre.lend_scene(scene => {
    match lens(viewpoint, F64(canvas.client_width), F64(canvas.client_height)) {
      :balcony(camera) => stage.draw(pen, camera, scene)
      :rafters(plan) => overhead.draw(pen, plan, scene)
    }
  })
}

// A finger on the watch pulls it, and a finger anywhere else still scrolls the page.
view Picture(viewpoint: Viewpoint, ...canvas) {
  <canvas
    ...
    role="img"
    class.can-grab={dragging.can_grab}
    class.dragging={dragging.is_dragging}
    on.pointerdown={dragging.press(event, lens(viewpoint, event.width, event.height))}
    on.pointermove={dragging.move(event, lens(viewpoint, event.width, event.height))}
    on.pointerup={dragging.lift(event)}
    on.pointercancel={dragging.lose(event)}
    on.touchstart={dragging.touch(event)}
    on.mount={
      loop {
        paint(element, viewpoint)
        _ = await Window.next_frame()
      }
    }
  ></canvas>
}

pub view Overhead() {
  <Picture viewpoint={:rafters} id="overhead" aria-label="The trail and the ring, seen from above"/>
}

pub view Stage() {
  <Picture
    viewpoint={:balcony}
    id="stage"
    aria-label="The stage, where a watch hangs on a stretchy chain inside a ring of volunteers"
  />
  <ul class="sr-only" aria-label="Volunteers">
    for index, volunteer in theatre.performance.audience.volunteers key index {
      <li>"{cast.person(theatre.act, index).title}: {condition(volunteer)}"</li>
    }
  </ul>
}

fn condition(volunteer: Volunteer) -> Text {
  if volunteer.is_asleep() { "asleep" } else { "{volunteer.drowsiness} of {swings_to_sleep}" }
}
