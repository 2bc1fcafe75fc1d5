import ../rules/pull { Pull }
import ../rules/tuning { Tuning }
import ../rules/watch { Watch, ticks_per_second }
import ./pocket_watch

test "a place is found again from its point, at any size" (pull: Pull) {
  lens = each(
    Lens.balcony(Camera { width: 390.0, height: 420.0 }),
    Lens.balcony(Camera { width: 1300.0, height: 700.0 }),
    Lens.rafters(Plan { size: 280.0 }),
  )
  place = pull.position()
  expect (lens.place_under(lens.project(place), place) - place).length() < 1e-9
}

test "the hardest pull keeps the watch off the floor and short of the hand" {
  tuning = Tuning { weight: each(50, 120), length: each(240, 360), stiffness: each(50, 150) }
  var watch = Watch(tuning, Pull { down: 120, aside: 150, bearing: 0, twist: each(0, 100) })
  for _ in 0..20 * ticks_per_second {
    watch.tick()
    to_hand = vec3(0.0, 0.0, tuning.hanging_length()) - watch.position
    expect watch.position.z - floor_z > pocket_watch.radius(tuning)
    expect to_hand.length() > pocket_watch.radius(tuning) * pocket_watch.bow_height
  }
}
