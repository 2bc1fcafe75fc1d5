fn drowsiness_after(seats: [Bearing], headings: [Heading]) -> List<Int> {
  var audience = Audience(seats)
  for heading in headings { audience.see(Swing { heading, reach: 100 }) }
  audience.volunteers.map(volunteer => Int(volunteer.drowsiness))
}

test "a swing from left to right tells on the front and the back, and not on the sides" {
  expect drowsiness_after([0, 90, 180, 270], [0, 0]) == [0, 2, 0, 2]
}

test "the leeway is twenty degrees each way, even round the end of the scale" {
  expect drowsiness_after([90], [each(20, 160)]) == [1]
  expect drowsiness_after([90], [each(21, 159)]) == [0]
}

test "the fifth swing puts a volunteer to sleep, however many others come between" {
  var audience = Audience([30])
  for _ in 0..5 {
    expect not audience.volunteers[0].is_asleep()
    audience.see(Swing { heading: 30, reach: 100 })
    audience.see(Swing { heading: 120, reach: 100 })
  }

  expect audience.volunteers[0].is_asleep()
}

test "a sleeper sleeps on" {
  expect drowsiness_after([90], [0, 0, 0, 0, 0, 0, 0, 90]) == [5]
}
