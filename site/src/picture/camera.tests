import ../rules/pull { Bearing, Pull, direction }
import ../rules/tuning { Tuning }
import ../rules/watch { Watch, ticks_per_second, usual_air }
import ./pocket_watch

test "a place is found again from its point, at any size" (pull: Pull) {
  lens = each(
    Lens.balcony(Camera { width: 390.0, height: 420.0 }),
    Lens.balcony(Camera { width: 1300.0, height: 700.0 }),
    Lens.rafters(Plan { size: 280.0 }),
  )
  place = pull.position()
  expect (lens.place_under(lens.project(place), place) - place).length() < 1e-9
}

type Pixels = Int where 100 <= it <= 4000

test "the hand and every stool are on the canvas, at any tuning and any size" (
  tuning: Tuning,
  width: Pixels,
  height: Pixels,
  seat: Bearing,
) {
  camera = Camera { width: F64(width), height: F64(height) }
  longest = Tuning { weight: 120, length: 360, stiffness: 50 }
  hand = vec3(0.0, 0.0, each(tuning, longest).hanging_length())
  expect camera.project(hand).y >= pocket_watch.hand_height * camera.scale_at(hand)

  // A stool's shadow reaches 5.3 cm to each side of it, and 2 cm below.
  stool = on_floor(direction(each(seat, 0, 270)) * 0.385)
  corner = camera.project(stool) + vec2(0.053, 0.02) * camera.scale_at(stool)
  expect corner.x <= camera.width and corner.y <= camera.height
}

test "the hardest pull keeps the watch off the floor and short of the hand" {
  tuning = Tuning { weight: each(50, 120), length: each(240, 360), stiffness: each(50, 150) }
  hardest = Pull { down: 120, aside: 150, bearing: 0, twist: each(0, 100) }
  var watch = Watch(tuning, hardest, air: each(usual_air, 0))
  for _ in 0..90 * ticks_per_second {
    watch.tick()
    to_hand = vec3(0.0, 0.0, tuning.hanging_length()) - watch.position
    expect watch.position.z - floor_z > pocket_watch.radius(tuning)
    expect to_hand.length() > pocket_watch.radius(tuning) * pocket_watch.bow_height
  }
}
