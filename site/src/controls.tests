import random
import test_tabs { BrowserTab, css, wait }
import ./helpers {
  drowsy, figures, open_hurried, open_theatre, open_touch_screen, pick_act, play, set_sliders,
  tuned,
}
import ./rules/acts { billed }

with test_tabs

const sliders = [
  "Weight", "Chain length", "Stiffness", "Down", "Aside", "Direction", "Twist", "Air",
]

test "each slider sets its own figure, from one end to the other" {
  tab = open_theatre()
  for label in sliders { tab.press_in(label, "home") }
  expect figures(tab) == ["50 g", "24.0 cm", "4.9 N/m", "-6.0 cm", "0.0 cm", "0°", "-100%", "0.0%"]
  for label in sliders { tab.press_in(label, "end") }
  expect figures(tab)
    == ["120 g", "36.0 cm", "14.7 N/m", "12.0 cm", "15.0 cm", "359°", "100%", "5.0%"]
}

test "the meter gives the bounces for each swing, and says which way to go" {
  tab = open_theatre()
  expect tab.is_visible("2.00 bounces a swing") and tab.has_text(css(".meter"), "In tune.")

  // These come to the square roots of 1 + 300 / 62.5 and of 1 + 300 / 150.
  tab.type("Weight", "50")
  expect tab.is_visible("2.41 bounces a swing") and tab.has_text(css(".meter"), "Too quick.")
  expect tab.attribute(css(".scale i"), "style") == "left: 70.4%;"
  tab.type("Weight", "120")
  expect tab.is_visible("1.73 bounces a swing") and tab.has_text(css(".meter"), "Too slow.")
}

test "a change in the middle of an act takes the watch back, and wakes everyone" {
  tab = open_theatre()
  wait(7s)
  expect drowsy(tab).size == 4
  tab.type(each("Stiffness", "Twist"), "81")
  wait(7s)
  expect drowsy(tab).is_empty() and tab.is_visible("Let go")
}

test "the direction of the pull decides who is first to tire" {
  tab = open_theatre()
  play(tab, [("Direction", "108")])
  wait(7s)
  expect drowsy(tab) == ["Ada: 3 of 5", "Edith: 3 of 5", "Femi: 3 of 5", "Jasper: 3 of 5"]
}

test "far out of tune, the same pull tires nobody" {
  tab = open_theatre()
  play(tab, [("Stiffness", "150"), ("Weight", "50")])
  wait(12s)
  expect drowsy(tab).is_empty()
}

// These come to exactly 2.025 and 1.975 bounces a swing, which could be rounded either way.
test "the meter's figure agrees with its advice at the very edge of the tune" {
  (weight, length, stiffness, figure, advice) =
    each(("64", "242", "82", "2.03", "Too quick."), ("80", "357", "65", "1.98", "In tune."))
  tab = open_theatre()
  set_sliders(tab, [("Weight", weight), ("Chain length", length), ("Stiffness", stiffness)])
  expect tab.texts(css(".meter b")) == [figure] and tab.has_text(css(".meter"), advice)
}

test "moving Air catches the watch and wakes everyone, and leaves the meter alone" {
  set_time_limit(120s)
  tab = open_theatre()
  wait(22s)
  expect tab.is_visible("2 of 10 asleep") and figures(tab)[7] == "0.8%"
  for _ in 0..6 { tab.press_in("Air", "left") }
  wait(1s)
  expect figures(tab)[7] == "0.2%" and tab.attribute("Air", "aria-valuetext") == "0.2%"
  expect tab.texts(css(".score p, #cue")) == ["0 of 10 asleep", "90 s left", "Let go"]
  expect drowsy(tab).is_empty() and tab.is_visible("2.00 bounces a swing")
  tab.click("Fast forward")
  tab.click("Let go")
  wait(8s)
  expect tab.is_visible("All 10 were asleep in 28.6 s.")
}

test "Air goes back to 0.8% with Reset, a reload or another act, and only the overture has it" {
  set_time_limit(120s)
  tab = open_theatre()
  set_sliders(tab, [("Air", "30"), ("Twist", "60")])
  tab.click("Overture")
  expect figures(tab)[7] == "3.0%"
  tab.click("Reset")
  expect figures(tab)[7] == "0.8%" and tab.value("Air") == "8"
  tab.type("Air", "30")
  tab.reload()
  expect figures(tab)[7] == "0.8%"
  for act in billed[1..] {
    tab.type("Air", "30")
    pick_act(tab, act)
    expect figures(tab).size == 7 and not tab.is_visible("Air")
    tab.click("Overture")
    expect figures(tab)[7] == "0.8%" and tab.is_visible("Air")
  }

  tab.click("Fast forward")
  tab.click("Let go")
  wait(8s)
  expect tab.is_visible("All 10 were asleep in 29.9 s.")
}

// Act I on a phone, 30 seconds into a try that wins at 35.9.
fn open_with_four_asleep() -> BrowserTab {
  tab = open_hurried(:wrong_chain, touch_screen: (390, 664))
  play(tab, tuned)
  wait(7_500ms)
  tab.focus("Stiffness")
  expect tab.is_visible("4 of 6 asleep")
  tab
}

// These are in pixels along Stiffness's track.
const knob = 62.0
const near_the_end = 160.0

fn scrolled(tab: BrowserTab) -> F64 { -tab.bounding_box(css(".marquee")).y }

test "a swipe up from a slider's track or its knob scrolls the page, and the try goes on to win" {
  set_time_limit(120s)
  (tab, x) = (open_with_four_asleep(), each(near_the_end, knob))
  before = scrolled(tab)
  tab.finger_down("Stiffness", x, 14.0)
  tab.finger_move("Stiffness", x, 14.0 - 130.0)
  tab.finger_up()
  expect scrolled(tab) > before
  expect figures(tab)[2] == "7.8 N/m" and tab.value("Stiffness") == "80"
  wait(2s)
  expect tab.texts(css(".review p")) == ["All 6 were asleep in 35.9 s."]
}

test "a tap on a slider's track, or a sideways drag of its knob, sets it and wakes everyone" {
  set_time_limit(120s)
  (tab, x) = (open_with_four_asleep(), each(near_the_end, knob))
  tab.finger_down("Stiffness", x, 14.0)
  if x == knob {
    tab.finger_move("Stiffness", near_the_end, 14.0)
    expect figures(tab)[2] == "13.3 N/m"
  }

  tab.finger_up()
  expect figures(tab)[2] == "13.3 N/m" and tab.value("Stiffness") == "136"
  expect drowsy(tab).is_empty() and tab.is_visible("Let go")
}

fn settings(tab: BrowserTab) -> List<Text> { figures(tab) + sliders.map(label => tab.value(label)) }

// A finger lands anywhere on the slider, may wobble, and then makes one or two strokes, which stop
// at the screen's edge. This returns whether the page scrolled.
fn touch_at_random(tab: BrowserTab, label: Str, edit rng: random.Rng) -> Bool {
  (box, before) = (tab.bounding_box(label), scrolled(tab))

  // Its corners are round.
  var x = box.x + 5.0 + rng.float() * (box.width - 10.0)
  var y = box.y + 5.0 + rng.float() * (box.height - 10.0)
  tab.finger_down(label, x - box.x, y - box.y)
  for reach in [10.0, 90.0, 60.0][rng.below(2)..2 + rng.below(2)] {
    x = (x + (rng.float() - 0.5) * reach * 1.4).clamp(1.0, 389.0)
    y = (y + (rng.float() - 0.5) * reach * 2.0).clamp(1.0, 663.0)
    tab.finger_move(css("main"), x, y + scrolled(tab))
  }

  tab.finger_up()
  scrolled(tab) != before
}

test "no touch that scrolls the page changes a setting or stops the act, wherever it goes" {
  set_time_limit(120s)
  tab = open_touch_screen(390, 664)
  var rng = random.new(u32(each(0..6)))
  for label in sliders {
    tab.focus(label)
    before = settings(tab)
    if touch_at_random(tab, label, edit rng) {
      expect settings(tab) == before and tab.is_visible("Catch the watch")
    } else if tab.is_visible("Let go") {
      tab.click("Let go")
    }
  }
}

test "a second finger on a slider changes nothing while the first is scrolling" {
  tab = open_touch_screen(390, 664)
  tab.focus("Twist")
  before = settings(tab)
  tab.finger_down(css(".slider span", text: "Twist"), 10.0, 8.0)
  tab.finger_move(css(".slider span", text: "Twist"), 10.0, -40.0)
  tab.finger_down("Aside", 150.0, 14.0, finger: 2)
  tab.finger_up(finger: 2)
  tab.finger_up()
  expect settings(tab) == before and tab.is_visible("Catch the watch")
}

test "after a scroll from a slider, the keys, the mouse and a finger each still set it" {
  tab = open_touch_screen(390, 664)
  tab.focus("Stiffness")
  tab.finger_down("Stiffness", near_the_end, 14.0)
  tab.finger_move("Stiffness", near_the_end, -30.0)
  tab.finger_up()
  tab.press_in("Stiffness", "right")
  expect figures(tab)[2] == "7.9 N/m"
  tab.click("Stiffness")
  expect figures(tab)[2] == "9.8 N/m"
  tab.finger_down("Stiffness", near_the_end, 14.0)
  tab.finger_up()
  expect figures(tab)[2] == "13.3 N/m"
}
