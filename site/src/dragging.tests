import test_tabs { BrowserTab, css, open_blank_tab, wait }
import ./helpers {
  drowsy, figures, from_above, on_stage, open_hurried, open_theatre, open_touch_screen, play,
  wait_for_verdict,
}

with test_tabs

// The overture's pull is 9.5 cm down and 3 cm to the right.
const first_figures: List<Text> = ["9.5 cm", "3.0 cm", "0°", "61%"]

fn pull_figures(tab: BrowserTab) -> List<Text> { figures(tab)[3..7] }

fn point(tab: BrowserTab, right: F64, down: F64) {
  at = on_stage(tab, right, down)
  tab.point_at(css("#stage"), at.x, at.y)
}

fn point_from_above(tab: BrowserTab, right: F64, back: F64) {
  at = from_above(tab, vec2(right, back))
  tab.point_at(css("#overhead"), at.x, at.y)
}

fn open_held() -> BrowserTab {
  tab = open_theatre()
  tab.click("Catch the watch")
  wait(1s)
  tab
}

fn begin_drag(tab: BrowserTab) {
  point(tab, 3.0, 9.5)
  tab.pointer_down()
  point(tab, -6.0, 4.0)
}

test "the watch is pulled to where it's dragged, and let go with the button" {
  tab = open_held()
  begin_drag(tab)
  expect pull_figures(tab) == ["4.0 cm", "6.0 cm", "180°", "61%"] and tab.is_visible("Let go")
  tab.pointer_up()
  expect tab.is_visible("Catch the watch")
  point(tab, 0.0, 0.0)
  expect pull_figures(tab) == ["4.0 cm", "6.0 cm", "180°", "61%"]
}

test "a tap lets go of a held watch and catches a moving one, and leaves the pull alone" {
  tab = open_held()
  point(tab, 4.0, 8.0)
  tab.pointer_down()
  tab.pointer_up()
  expect tab.is_visible("Catch the watch")
  tab.pointer_down()
  tab.pointer_up()
  expect tab.is_visible("Let go") and pull_figures(tab) == first_figures
}

test "a finger catches a moving watch as it lands, and doesn't scroll the page" {
  tab = open_touch_screen(390, 664)
  (from, to) = (on_stage(tab, 3.0, 9.5), on_stage(tab, 3.0, -5.0))
  expect tab.is_visible("Catch the watch")
  tab.finger_down(css("#stage"), from.x, from.y)
  expect tab.is_visible("Let go") and pull_figures(tab) == first_figures
  tab.finger_move(css("#stage"), to.x, to.y)
  tab.finger_up()
  expect pull_figures(tab)[0] == "-5.0 cm" and tab.bounding_box(css(".marquee")).y == 0.0
}

test "a catch with a shaky hand is still a catch, and a right click is none" {
  tab = open_held()
  tab.click("Let go")
  point(tab, 3.0, 9.5)
  tab.right_click(css("#stage"))
  expect tab.is_visible("Catch the watch")
  at = on_stage(tab, 3.0, 9.5)
  tab.point_at(css("#stage"), at.x, at.y)
  tab.pointer_down()
  tab.point_at(css("#stage"), at.x + 2.0, at.y + 2.0)
  tab.pointer_up()
  expect tab.is_visible("Let go") and pull_figures(tab) == first_figures
}

test "a press away from the watch doesn't spoil the act" {
  tab = open_theatre()
  wait(7s)
  point(tab, 40.0, -30.0)
  tab.pointer_down()
  point(tab, 0.0, 5.0)
  tab.pointer_up()
  expect drowsy(tab).size == 4 and pull_figures(tab) == first_figures
}

test "Escape puts the pull back, and the rest of the drag does nothing" {
  tab = open_held()
  begin_drag(tab)
  tab.press("escape")
  point(tab, 10.0, 0.0)
  tab.pointer_up()
  expect tab.is_visible("Let go") and pull_figures(tab) == first_figures
}

test "a drag leaves Air alone, and so does cancelling it" {
  tab = open_held()
  tab.type("Air", "30")
  begin_drag(tab)
  expect figures(tab)[3..] == ["4.0 cm", "6.0 cm", "180°", "61%", "3.0%"]
  tab.press("escape")
  tab.pointer_up()
  expect figures(tab)[3..] == first_figures + ["3.0%"]
}

test "a second finger is ignored, and a touch that's interrupted puts the pull back" {
  tab = open_blank_tab()
  tab.add_touch_screen()
  tab.set_reduced_motion(true)
  tab.resize(1280, 800)
  tab.visit("/")
  (from, to) = (on_stage(tab, 3.0, 9.5), on_stage(tab, -6.0, 4.0))
  tab.finger_down(css("#stage"), from.x, from.y)
  tab.finger_move(css("#stage"), to.x, to.y)
  tab.finger_down(css("#stage"), from.x, from.y, finger: 2)
  tab.finger_move(css("#stage"), from.x + 30.0, from.y, finger: 2)
  tab.finger_up(finger: 2)
  expect pull_figures(tab) == ["4.0 cm", "6.0 cm", "180°", "61%"] and tab.is_visible("Let go")
  tab.cancel_touch()
  expect pull_figures(tab) == first_figures and tab.is_visible("Let go")
}

test "a drag from above sets the direction, and keeps the depth of the pull" {
  tab = open_held()
  point_from_above(tab, 3.0, 0.0)
  tab.pointer_down()
  point_from_above(tab, -6.0, 8.0)
  tab.pointer_up()
  expect pull_figures(tab) == ["9.5 cm", "10.0 cm", "127°", "61%"]
  expect tab.is_visible("Catch the watch")
}

test "a twist that's set in the middle of a drag isn't lost at the next move" {
  tab = open_held()
  begin_drag(tab)
  tab.press_in("Twist", "home")
  point(tab, -5.0, 4.0)
  expect pull_figures(tab)[3] == "-100%"
}

test "Escape doesn't bring one act's pull into the next" {
  tab = open_held()
  begin_drag(tab)
  tab.press_in("Act II: The Heirloom", "enter")
  tab.press("escape")
  expect pull_figures(tab) == ["8.0 cm", "3.0 cm", "0°", "0%"]
}

type Ending = lift | move_and_lift | escape

// One tab does for every case, since opening it is the slow part.
test "what any control sets during a drag is kept, apart from where the pointer goes next" {
  set_time_limit(120s)
  tab = open_held()
  for control in ["Weight", "Down", "Aside", "Direction", "Twist", "Air", "Act III: The Critic"] {
    for ending in Ending.all {
      tab.click("Overture")
      tab.click("Reset")
      wait(500ms)
      point_from_above(tab, 3.0, 0.0)
      tab.pointer_down()
      point_from_above(tab, 0.0, 5.0)
      tab.press_in(control, if control.starts_with("Act") { "enter" } else { "end" })
      var expected = figures(tab)
      match ending {
        :lift => {}
        :move_and_lift => {
          point_from_above(tab, -6.0, 8.0)
          expected[4] = "10.0 cm"
          expected[5] = "127°"
        }
        :escape => {
          tab.press("escape")

          // The drag is undone, unless the pull has been set since.
          if control is "Weight" | "Air" {
            expected = expected[..3] + first_figures + expected[7..]
          }
        }
      }

      tab.pointer_up()
      expect figures(tab) == expected and tab.is_visible("Let go") == (ending == :escape)
    }
  }
}

test "a watch that's let go by the button in the middle of a drag plays on" {
  tab = open_held()
  begin_drag(tab)
  tab.press_in("Let go", "enter")
  wait(2500ms)
  match each(Ending.all) {
    :lift => {}
    :move_and_lift => point(tab, 10.0, 0.0)
    :escape => tab.press("escape")
  }

  tab.pointer_up()
  expect tab.texts(css("[role=timer], #cue")) == ["88 s left", "Catch the watch"]
}

test "on a phone that's on its side, a press just beside On to Act I leaves the verdict up" {
  tab = open_hurried(:overture)
  play(tab, [])
  wait_for_verdict(tab)
  tab.resize(760, 360)
  button = tab.bounding_box("On to Act I")
  stage = tab.bounding_box(css(".stage"))
  tab.point_at(css(".stage"), button.x + button.width / 2.0 - stage.x, button.y - stage.y - 5.0)
  tab.pointer_down()
  tab.pointer_up()
  expect tab.is_visible("On to Act I")
}

test "no press on the verdict reaches the stage, on any screen" {
  set_time_limit(120s)
  tab = open_hurried(:overture)
  play(tab, [])
  wait_for_verdict(tab)
  for (width, height) in [(320, 568), (390, 760), (760, 360), (820, 1100), (1030, 500)] {
    tab.resize(width, height)

    // These are the card's top, middle and bottom, and a spot to the left of its button.
    for (across, down) in [(0.5, 0.05), (0.5, 0.45), (0.5, 0.95), (0.1, 0.75)] {
      (card, stage) = (tab.bounding_box(css(".review")), tab.bounding_box(css(".stage")))
      x = card.x + card.width * across - stage.x
      tab.point_at(css(".stage"), x, card.y + card.height * down - stage.y)
      tab.pointer_down()
      tab.pointer_up()
      expect tab.is_visible("An ovation!")
    }
  }
}
