import test_tabs { BrowserTab, css, wait }
import ./helpers { open_hurried, open_theatre, play, set_sliders, wait_for_verdict }

with test_tabs

fn swing_figures(tab: BrowserTab) -> List<Text> { tab.texts(css("dd"))[..3] }

fn steps_from(least: Int, most: Int, arrow: Str) -> List<Text> {
  List.filled_by(most - least + 1, i => "{least + i}° {arrow}")
}

fn energy_figures(tab: BrowserTab) -> List<Text> { tab.texts(css(".energy dd")) }

// The points of a line on the chart, as seconds and percent, without the corners beneath it.
fn chart_line(tab: BrowserTab, name: Str) -> List<(F64, F64)> {
  outline = tab.attribute(css("polygon.{name}"), "points") else panic("there's no chart")
  points = outline.words().list().map(point => {
    numbers = point.split(',').list().filter_map(number => number.to_float())
    (numbers[0], 100.0 - numbers[1])
  })

  points[1..points.size - 1]
}

test "the swings are counted, and the step is given once two arms are finished" {
  tab = open_theatre()
  expect swing_figures(tab) == ["0", "–", "–"]
  wait(7s)
  expect swing_figures(tab) == ["3", "143°", "–"]
  wait(5s)
  expect swing_figures(tab) == ["6", "72°", "–"]
  wait(3s)
  expect swing_figures(tab) == ["6", "72°", "72° ↻"]
}

test "a step past a right angle reads as a smaller one the other way" {
  tab = open_theatre()
  play(tab, [("Twist", "100")])
  wait(20s)
  expect steps_from(80, 83, "↺").has(swing_figures(tab)[2])
}

test "after a hard pull, the step is steady all the way to the ovation" {
  set_time_limit(120s)
  tab = open_theatre()
  play(tab, [("Down", "120"), ("Aside", "100"), ("Twist", "53")])
  wait(6s)
  expect swing_figures(tab)[2] == "–"
  wait(1s)
  for _ in 8..=45 {
    wait(1s)
    expect steps_from(60, 70, "↻").has(swing_figures(tab)[2])
  }

  expect tab.is_visible("An ovation!") and tab.is_visible("All 10 were asleep in 44.6 s.")
}

test "the opposite twist steps the other way" {
  tab = open_theatre()
  play(tab, [("Twist", "-61")])
  wait(14s)
  expect swing_figures(tab) == ["6", "108°", "72° ↺"]
}

test "a plain bounce has no sway, and the air takes 0.8% of its energy each second" {
  tab = open_theatre()
  tab.type("Aside", "0")
  expect energy_figures(tab) == ["100%", "0%", "0%"]
  tab.click("Let go")
  wait(20s)
  expect energy_figures(tab) == ["85%", "0%", "15%"]
  (seconds, left) = chart_line(tab, "bounce").last() else panic("the chart is empty")
  expect seconds.is_near(20.0, 0.5) and left.is_near(85.2, 0.5)
}

test "the chart's total never rises, while the sway comes and goes beneath it" {
  tab = open_theatre()
  wait(9s)
  (total, sway) = (chart_line(tab, "bounce"), chart_line(tab, "sway"))
  expect total[0] == (0.0, 100.0)
  for i in 1..total.size { expect sway[i].1 <= total[i].1 <= total[i - 1].1 }
  expect sway.any(((seconds, share)) => 2.0 < seconds < 4.0 and share > 90.0)
  expect sway.any(((seconds, share)) => 5.0 < seconds < 8.0 and share < 10.0)
}

test "a watch that isn't pulled has no energy to show" {
  tab = open_theatre()
  play(tab, [("Down", "0"), ("Aside", "0")])
  wait(1s)
  expect energy_figures(tab) == ["0%", "0%", "0%"]
}

test "a pull to the side alone starts as sway, and the shares add up" {
  tab = open_theatre()
  set_sliders(tab, [("Down", "0"), ("Aside", "90"), ("Twist", "0")])

  // The chain is now 41 cm long, so leaning out has 7.85 mJ and the extra centimeter has 0.39.
  expect energy_figures(tab) == ["5%", "95%", "0%"]
}

test "the overture's ending, its swings and what's lost all follow the air" {
  set_time_limit(120s)
  (air, review, swings, lost) = each(
    ("8", "All 10 were asleep in 29.9 s.", "14", "21%"),
    ("2", "All 10 were asleep in 28.6 s.", "14", "6%"),
    ("30", "All 10 were asleep in 62.2 s.", "20", "85%"),
    (
      "50",
      "6 are still awake. Try another twist to change the step, or a wider pull to step sooner.",
      "12",
      "99%",
    ),
  )
  tab = open_hurried(:overture)
  play(tab, [("Air", air)])
  wait_for_verdict(tab)
  expect tab.texts(css(".review p")) == [review]
  expect swing_figures(tab)[0] == swings and energy_figures(tab)[2] == lost
}

// In 90 seconds, these leave e to the power of -0.72 and of -4.5, and all of it.
test "by the curtain, a plain bounce has lost what the air takes, on the chart too" {
  set_time_limit(120s)
  (air, lost, left) = each(("8", "51%", 48.7), ("50", "99%", 1.1), ("0", "0%", 100.0))
  tab = open_hurried(:overture)
  play(tab, [("Down", "80"), ("Aside", "0"), ("Air", air)])
  wait_for_verdict(tab)
  expect tab.is_visible("Curtain!") and energy_figures(tab)[2] == lost
  (seconds, share) = chart_line(tab, "bounce").last() else panic("the chart is empty")
  expect seconds == 90.0 and share.is_near(left, 0.2)
}

// A watch that had stuck would lose nothing too, but nobody would sleep.
test "with no air, the overture plays to its ovation and loses nothing" {
  set_time_limit(120s)
  tab = open_hurried(:overture)
  play(tab, [("Air", "0")])
  wait_for_verdict(tab)
  expect tab.is_visible("An ovation!") and energy_figures(tab)[2] == "0%"
  expect chart_line(tab, "bounce").all(((_, share)) => share == 100.0)
}
