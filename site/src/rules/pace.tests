test frame_time {
  16.6667     => 16_667
  250.0       => 250_000
  3_600_000.0 => 250_000
  -5.0        => 0
}

test "ten seconds of frames play ten seconds of the act, on any screen" {
  (rate, is_hurried) = (each(4, 7, 60, 144, 500), each(false, true))
  var pace = Pace(), ticks = 0
  for _ in 0..10 * rate {
    ticks += pace.ticks_in(frame_time(1000.0 / F64(rate)), is_hurried)
  }

  // Each frame is rounded to a microsecond, which can leave the last tick unfinished.
  whole = if is_hurried { 9600 } else { 2400 }
  expect whole - 1 <= ticks <= whole
}
