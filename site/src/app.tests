import test_tabs { css, open_blank_tab, wait }
import ./helpers { drowsy, figures, open_theatre, pick_act, play, score, tuned, verdict }

with test_tabs

test "the overture starts by itself, and the watch can be caught and let go again" {
  tab = open_theatre()
  tab.click("Catch the watch")
  tab.click("Let go")
  expect tab.is_visible("Catch the watch")
}

test "it waits for someone who has asked for less motion" {
  tab = open_blank_tab()
  tab.set_reduced_motion(true)
  tab.visit("/")
  expect tab.is_visible("Let go")
}

test "the first arm of the star tells on the four who sit nearly square to it" {
  tab = open_theatre()
  wait(7s)
  expect drowsy(tab) == ["Bertie: 3 of 5", "Cleo: 3 of 5", "Greta: 3 of 5", "Hiro: 3 of 5"]
}

test "README.md's example wins as it's shown" {
  set_time_limit(120s)
  tab = open_theatre()
  pick_act(tab, :wrong_chain)
  play(tab, tuned)
  expect figures(tab)[..3] == ["80 g", "30.0 cm", "7.8 N/m"]
  expect tab.is_visible("2.00 bounces a swing") and tab.has_text(css(".meter"), "In tune")
  wait(37s)
  expect verdict(tab) == ["An ovation!", "All 6 were asleep in 35.9 s."]
}

test "fast forward and the sound stay on through another act and Reset, but not a reload" {
  tab = open_theatre()
  switches = ["Fast forward", "Sound"]
  for label in switches { tab.click(label) }
  pick_act(tab, :eight_points)
  tab.click("Reset")
  expect switches.all(label => tab.attribute(label, "aria-pressed") == "true")
  play(tab, [])
  wait(5s)
  expect score(tab)[1] == "70 s left"
  tab.reload()
  expect switches.all(label => tab.attribute(label, "aria-pressed") == "false")
  expect tab.attribute("Overture", "aria-pressed") == "true"
}

test "the help opens and closes without stopping the show" {
  tab = open_theatre()
  tab.click("How it works")
  expect tab.has_text(css("dialog"), "reaches 7 cm each way")
  expect tab.has_text(css("dialog"), "to within 20°, and 5 such swings put them to sleep")
  expect tab.has_text(
    css("dialog"),
    "two ends, so a step past 90° reads as a smaller one the other way",
  )
  tab.press("escape")
  expect tab.count(css("dialog")) == 0 and tab.is_visible("Catch the watch")
}

test "the help and the first act's story say that only a watch in tune is applauded" {
  tab = open_theatre()
  tab.click("Act I: The Wrong Chain")
  expect tab.has_text(css(".notes"), "Only a watch in tune is applauded.")
  tab.click("How it works")
  expect tab.has_text(css("dialog"), "Only a watch in tune is applauded.")
}

test "the help explains clean arms and closing" {
  tab = open_theatre()
  tab.click("How it works")
  expect tab.has_text(css("dialog"), "an arm is clean if it has a swing that counts")
  expect tab.has_text(css("dialog"), "The star closes if the very next arm is clean")
}

test "the help explains the air" {
  tab = open_theatre()
  tab.click("How it works")
  expect tab.has_text(css("dialog"), "about 0.8% of the watch's energy each second")
  expect tab.has_text(css("dialog"), "the Air slider makes it thinner or thicker")
}

test "it stands up to being used at random" {
  set_time_limit(120s)
  open_theatre().run_random_steps(80)
}
