// How time passes on the stage, and which settings an act is played with.
// theatre.stet has a `play` and a `verdict` of its own, so the helpers' go by their full names.
import test_tabs { wait }
import ./helpers { drowsy, figures, open_hurried, open_theatre, score }

with test_tabs

test "fast forward runs four times as fast, until it's turned off" {
  tab = open_hurried(:wrong_chain)
  helpers.play(tab, [])
  wait(5s)
  expect score(tab)[1] == "70 s left"
  tab.click("Fast forward")
  wait(5s)
  expect score(tab)[1] == "65 s left"
}

test "an act waits while its tab is hidden, and goes on from where it was" {
  set_time_limit(120s)
  tab = open_theatre()
  wait(7s)
  before = drowsy(tab)
  expect score(tab)[1] == "83 s left" and before.size == 4
  tab.hide()
  wait(10m)
  tab.show()
  wait(250ms)
  expect score(tab)[1] == "83 s left" and drowsy(tab) == before
  wait(25s)
  expect helpers.verdict(tab) == ["An ovation!", "All 10 were asleep in 29.9 s."]
}

// At this rate a frame is 4.8 ticks.
test "the clock keeps time at 50 frames a second" {
  tab = open_theatre()
  tab.set_frame_rate(50)
  tab.click("Catch the watch")
  helpers.play(tab, [])
  wait(1_100ms)
  expect score(tab)[1] == "89 s left"
  wait(800ms)
  expect score(tab)[1] == "89 s left"
}

test "choosing the act that's already on keeps its settings and its progress" {
  tab = open_theatre()
  wait(7s)
  tab.click("Overture")
  expect drowsy(tab).size == 4
}

test "Reset puts back the watch and the pull that the act began with" {
  tab = open_hurried(:wrong_chain)
  helpers.play(tab, [("Weight", "100"), ("Twist", "-5")])
  wait(1s)
  tab.click("Reset")
  expect figures(tab) == ["60 g", "32.0 cm", "13.7 N/m", "6.5 cm", "5.0 cm", "0°", "53%"]
  expect tab.is_visible("Let go")
}

test "the heirloom's weight can't be changed, and without a twist it tires just four" {
  set_time_limit(120s)
  tab = open_hurried(:heirloom)
  expect tab.is_disabled("Weight") and tab.is_enabled("Stiffness")
  helpers.play(tab, [("Chain length", "300"), ("Stiffness", "115")])
  wait(24s)
  expect drowsy(tab) == ["Cleo: asleep", "Dmitri: asleep", "Hiro: asleep", "Indira: asleep"]
  expect helpers.verdict(tab)[1]
    == "6 are still awake. The swing hardly stepped, so give it more twist."
}
