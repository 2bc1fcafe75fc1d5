import ../rules/pull { Pull }

test "a place is found again from its point, at any size" (pull: Pull) {
  camera = each(Camera { width: 390.0, height: 420.0 }, Camera { width: 1300.0, height: 700.0 })
  lens = Lens.balcony(camera)
  place = pull.position()
  expect (lens.place_under(lens.project(place), place) - place).length() < 1e-9
}
