// The whole stage, painted from the back to the front.
import browser
import vectors { vec2, vec3 }
import ./brush { Pen, oval }
import ./camera { Camera, on_floor }
import ./pocket_watch
import ./scene { Scene }
import ./scenery
import ./sitter
import ./trail

pub fn draw(pen: Pen, camera: Camera, scene: Scene) {
  scenery.draw(pen, camera)
  trail.draw_chalk(pen, scene.sketch, place => camera.project(on_floor(place)))
  trail.draw(pen, scene.performance.trail, place => camera.project(on_floor(place)))
  draw_pen_point(pen, camera, scene)
  from_the_back = List
    .filled_by(scene.droops.size, index => index)
    .sorted_by(index => -sitter.seat_place(scene, index).y)
  for index in from_the_back { sitter.draw(pen, camera, scene, index) }

  // The watch hangs higher than anyone's head, so from the balcony nobody can hide it.
  draw_apparatus(pen, camera, scene)
}

// A spot of light lies right under the watch, which shows how near or far that is.
fn draw_pen_point(pen: Pen, camera: Camera, scene: Scene) {
  below = on_floor(scene.watch.xy())
  (spot, size) = (camera.project(below), camera.scale_at(below) * 0.02)
  oval(pen, "rgb(255 226 160 / 0.18)", spot.x, spot.y, size, size / 2.0)
  oval(pen, "#fff3d0", spot.x, spot.y, size / 4.0, size / 8.0)
}

fn draw_apparatus(pen: Pen, camera: Camera, scene: Scene) {
  tuning = scene.performance.watch.tuning
  hand = vec3(0.0, 0.0, tuning.hanging_length())
  (pinch, middle) = (camera.project(hand), camera.project(scene.watch))
  scale = camera.scale_at(scene.watch)
  size = pocket_watch.radius(tuning) * scale
  up_chain = (pinch - middle).normalize() else vec2(0.0, -1.0)
  bow = middle + up_chain * (size * pocket_watch.bow_height)
  pocket_watch.draw_chain(pen, tuning, pinch, bow, scale)
  lean = up_chain.x.atan2(-up_chain.y)
  pocket_watch.draw_watch(pen, middle, size, lean, scene.performance.seconds())
  pocket_watch.draw_hand(pen, pinch, camera.scale_at(hand))
}
