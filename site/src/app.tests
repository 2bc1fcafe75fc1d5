import test_tabs { open_blank_tab, open_tab }

with test_tabs

test "the overture starts by itself, and the watch can be caught and let go again" {
  tab = open_tab("/")
  tab.click("Catch the watch")
  tab.click("Let go")
  expect tab.is_visible("Catch the watch")
}

test "it waits for someone who has asked for less motion" {
  tab = open_blank_tab()
  tab.set_reduced_motion(true)
  tab.visit("/")
  expect tab.is_visible("Let go")
}
