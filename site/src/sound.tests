import test_tabs { wait }
import ./helpers { open_theatre }

expect [0, 36, 72, 108, 144, 179].map(heading => note_for(Heading(heading))) == scale

test "sound is off until it's asked for, and the show goes on with it" with test_tabs {
  set_time_limit(120s)
  tab = open_theatre()
  expect tab.attribute("Sound", "aria-pressed") == "false"
  tab.click("Sound")
  wait(32s)
  expect tab.attribute("Sound", "aria-pressed") == "true" and tab.is_visible("An ovation!")
}
