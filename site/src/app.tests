import test_tabs { css, open_blank_tab, wait }
import ./helpers { drowsy, open_hurried, open_theatre, play }
import ./rules/acts { Act }

with test_tabs

test "the overture starts by itself, and the watch can be caught and let go again" {
  tab = open_theatre()
  tab.click("Catch the watch")
  tab.click("Let go")
  expect tab.is_visible("Catch the watch")
}

test "it waits for someone who has asked for less motion" {
  tab = open_blank_tab()
  tab.set_reduced_motion(true)
  tab.visit("/")
  expect tab.is_visible("Let go")
}

test "the first arm of the star tells on the four who sit nearly square to it" {
  tab = open_theatre()
  wait(7s)
  expect drowsy(tab) == ["Bertie: 3 of 5", "Cleo: 3 of 5", "Greta: 3 of 5", "Hiro: 3 of 5"]
}

test "it fits a phone, a tablet and a small laptop" {
  tab = open_theatre()
  (width, height) = each((320, 568), (390, 760), (820, 1100), (1030, 640))
  tab.resize(width, height)
  expect not tab.overflows_horizontally(css("html"))
  expect not tab.bounding_box(css("#cue")).overlaps(tab.bounding_box("Fast forward"))
}

test "with everything won, the whole bill and all four requests fit on any screen" {
  set_time_limit(120s)
  tab = open_hurried(:six_points)
  times = Act.all[1..].map(act => "\"{act.name}\":900").join(",")
  tab.store(:local, "records", `{"tenths":{` + times + "}}")
  play(tab, [("Twist", "48")])
  wait(10s)
  expect tab.count(css("nav svg, .requests svg")) == 9 and tab.is_visible("Set up my best")
  for (width, height) in [
    (1280, 800), (1265, 800), (1030, 640), (390, 800), (320, 568), (760, 360), (720, 360),
    (568, 320),
  ] {
    tab.resize(width, height)
    for part in ["html", ".marquee", "nav", ".props", ".requests"] {
      expect not tab.overflows_horizontally(css(part))
    }

    boxes = tab.bounding_boxes(css("h1, .marquee button, .notes button, .notes p"))
    for i, box in boxes {
      expect box.x >= 0.0 and box.x + box.width <= F64(width)
      expect not boxes[..i].any(other => box.overlaps(other))
    }

    // On a wide screen, the bill stays on the title's line.
    if width > 1024 { expect tab.bounding_box(css(".marquee")).height < 60.0 }
  }
}

test "on a phone, the stage stays in sight while the last slider is set" {
  tab = open_theatre()
  tab.resize(390, 760)
  for label in ["Twist", "Air"] {
    tab.focus(label)
    stage = tab.bounding_box(css(".stage"))
    expect stage.y >= 0.0 and not stage.overlaps(tab.bounding_box(label))
  }
}

test "on a laptop, the overture's eight sliders all show without scrolling" {
  tab = open_theatre()
  sliders = tab.bounding_boxes(css(".slider"))
  expect sliders.size == 8 and sliders.all(box => box.y >= 0.0 and box.y + box.height <= 800.0)
}

test "on a phone, Air can be reached, and nothing scrolls sideways" {
  tab = open_theatre()
  (width, height) = each((390, 800), (568, 320))
  tab.resize(width, height)
  tab.focus("Air")
  box = tab.bounding_box("Air")
  expect box.y >= 0.0 and box.y + box.height <= F64(height)
  expect not box.overlaps(tab.bounding_box(css(".stage")))
  for part in ["html", ".props"] { expect not tab.overflows_horizontally(css(part)) }
}

test "the help opens and closes without stopping the show" {
  tab = open_theatre()
  tab.click("How it works")
  expect tab.has_text(css("dialog"), "reaches 7 cm each way")
  expect tab.has_text(css("dialog"), "to within 20°, and 5 such swings put them to sleep")
  expect tab.has_text(
    css("dialog"),
    "two ends, so a step past 90° reads as a smaller one the other way",
  )
  tab.press("escape")
  expect tab.count(css("dialog")) == 0 and tab.is_visible("Catch the watch")
}

test "on a short screen, the help opens at its start" {
  tab = open_theatre()
  (width, height) = each((390, 640), (760, 360))
  tab.resize(width, height)
  tab.click("How it works")
  wait(1s)
  expect tab.bounding_box(css("dialog h2")).y > tab.bounding_box(css("dialog")).y
  expect tab.is_focused("Back to the show")
}

test "the help and the first act's story say that only a watch in tune is applauded" {
  tab = open_theatre()
  tab.click("Act I: The Wrong Chain")
  expect tab.has_text(css(".notes"), "Only a watch in tune is applauded.")
  tab.click("How it works")
  expect tab.has_text(css("dialog"), "Only a watch in tune is applauded.")
}

test "the help explains clean arms and closing" {
  tab = open_theatre()
  tab.click("How it works")
  expect tab.has_text(css("dialog"), "an arm is clean if it has a swing that counts")
  expect tab.has_text(css("dialog"), "The star closes if the very next arm is clean")
}

test "the help explains the air" {
  tab = open_theatre()
  tab.click("How it works")
  expect tab.has_text(css("dialog"), "about 0.8% of the watch's energy each second")
  expect tab.has_text(css("dialog"), "the Air slider makes it thinner or thicker")
}

test "it stands up to being used at random" {
  set_time_limit(120s)
  open_theatre().run_random_steps(80)
}
