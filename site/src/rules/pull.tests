const twisted = Pull { down: 0, aside: 10, bearing: 45, twist: 30 }

test "a pull to a place keeps its twist" {
  expect twisted.moved_to(vec3(-0.03, -0.04, -0.07))
    == Pull { down: 70, aside: 50, bearing: 233, twist: 30 }
}

test "a pull that goes too far stops at the limit" {
  expect twisted.moved_to(vec3(0.0, 9.0, -9.0))
    == Pull { down: 120, aside: 150, bearing: 90, twist: 30 }
  expect twisted.moved_to(vec3(9.0, -0.001, 9.0))
    == Pull { down: -60, aside: 150, bearing: 0, twist: 30 }
}

test "a pull to where it already is changes nothing" (pull: Pull) {
  expect pull.moved_to(pull.position()) == pull
}
