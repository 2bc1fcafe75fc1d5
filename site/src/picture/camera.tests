import ../rules/pull { Pull }

test "a place is found again from its point, at any size" (pull: Pull) {
  lens = each(
    Lens.balcony(Camera { width: 390.0, height: 420.0 }),
    Lens.balcony(Camera { width: 1300.0, height: 700.0 }),
    Lens.rafters(Plan { size: 280.0 }),
  )
  place = pull.position()
  expect (lens.place_under(lens.project(place), place) - place).length() < 1e-9
}
