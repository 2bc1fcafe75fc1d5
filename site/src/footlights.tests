// What the score, the hints and the verdicts say. layouts.tests has where they stand.
import test_tabs { BrowserTab, css, wait }
import ./helpers {
  drowsy, figures, near_misses, open_hurried, open_theatre, play, score, set_sliders, tuned,
  verdict, wait_for_verdict,
}
import ./rules/acts { Act }
import ./rules/gauge { Heading }
import ./rules/performance { Performance }
import ./rules/pull { Aside, Pull, Twist }

with test_tabs

test "the overture ends in an ovation, which leads to the first act" {
  set_time_limit(120s)
  tab = open_theatre()
  wait(22s)
  expect score(tab) == ["2 of 10 asleep", "68 s left"] and verdict(tab).is_empty()
  wait(20s)
  expect verdict(tab) == ["An ovation!", "All 10 were asleep in 29.9 s."]
  expect tab.count(css("nav svg")) == 0
  tab.click("On to Act I")
  expect score(tab) == ["0 of 6 asleep", "90 s left"] and tab.is_focused("Let go")
  expect figures(tab)[..3] == ["60 g", "32.0 cm", "13.7 N/m"] and verdict(tab).is_empty()
}

test "a lifted watch can win" {
  set_time_limit(120s)
  tab = open_hurried(:wrong_chain)
  play(tab, [("Chain length", "300"), ("Stiffness", "60"), ("Down", "-50")])
  wait_for_verdict(tab)
  expect verdict(tab) == ["An ovation!", "All 6 were asleep in 40.8 s."]
}

test "an act that's left out of tune runs out of time, and says why" {
  set_time_limit(120s)
  tab = open_hurried(:wrong_chain)
  play(tab, [])
  wait(24s)
  expect verdict(tab) == ["Curtain!", "6 are still awake. Tune the watch to 2 bounces a swing."]
  expect score(tab) == ["0 of 6 asleep", "0 s left"] and not tab.is_visible("On to Act II")
  expect tab.count(css(".best")) == 0
  tab.click("Wake them")
  expect verdict(tab).is_empty() and score(tab)[1] == "90 s left"
}

test "a hard pull that's out of tune gets no applause, no best time and no star" {
  set_time_limit(120s)
  tab = open_hurried(:wrong_chain)
  play(tab, [("Down", "120"), ("Aside", "150")])
  wait(8s)
  expect verdict(tab) == [
    "No applause",
    "All 6 were asleep in 26.9 s, but the watch was out of tune. Tune it to 2 bounces a swing.",
  ]
  expect score(tab) == ["6 of 6 asleep", "64 s left"] and not tab.is_visible("On to Act II")
  expect tab.count(css(".best, nav svg")) == 0
  tab.reload()
  tab.click("Act I: The Wrong Chain")
  expect tab.count(css(".best, nav svg")) == 0
}

test "applause and best times stop just where the meter stops saying In tune" {
  set_time_limit(120s)
  tab = open_hurried(:wrong_chain)
  set_sliders(tab, [("Weight", "80"), ("Stiffness", "80")])
  for (length, reading, headline, seconds, best) in [
    ("310", "2.02", "An ovation!", "53.8", "53.8"),
    ("311", "2.03", "No applause", "51.3", "53.8"),
    ("291", "1.98", "An ovation!", "34.5", "34.5"),
    ("290", "1.97", "No applause", "62.2", "34.5"),
  ] {
    play(tab, [("Chain length", length)])
    wait(16s)
    expect tab.texts(css(".meter b")) == [reading] and verdict(tab)[0] == headline
    expect tab.has_text(css(".meter"), "In tune") == (headline == "An ovation!")
    expect verdict(tab)[1].starts_with("All 6 were asleep in {seconds} s")
    expect tab.texts(css(".best")) == ["Your best: {best} s"]
  }
}

test "the critic's nap ends the act, and isn't counted or recorded" {
  set_time_limit(120s)
  tab = open_hurried(:critic)
  play(tab, tuned + [("Direction", "75"), ("Twist", "20")])
  wait(15s)
  expect verdict(tab)[0] == "The critic is snoring" and drowsy(tab)[0] == "The critic: asleep"
  expect score(tab)[0] == "1 of 6 asleep" and tab.count(css(".best")) == 0
  expect tab.count(css(".review button")) == 0
}

test "a star that never crosses the critic's view is an ovation" {
  set_time_limit(120s)
  tab = open_hurried(:critic)
  play(tab, tuned + [("Direction", "75"), ("Twist", "14")])
  wait_for_verdict(tab)
  expect verdict(tab) == ["An ovation!", "All 6 were asleep in 62.5 s."]
  expect tab.is_visible("On to Act IV") and tab.texts(css(".best")) == ["Your best: 62.5 s"]
  expect tab.texts(css("[aria-label=Volunteers] li"))[0] == "The critic: 0 of 5"
}

test "the act is lost if the critic drops off on the same swing as the last volunteer" {
  set_time_limit(120s)
  tab = open_hurried(:critic)
  play(tab, tuned + [("Direction", "75"), ("Twist", "30")])
  wait_for_verdict(tab)
  expect score(tab) == ["6 of 6 asleep", "29 s left"] and tab.stored(:local, "records") is none
  expect verdict(tab) == [
    "The critic is snoring",
    "There goes the review. Try another direction, so the star reaches him last.",
  ]
}

test "out of tune, the critic's nap is still the critic's nap" {
  set_time_limit(120s)
  tab = open_hurried(:critic)
  play(tab, [("Down", "120"), ("Aside", "150"), ("Direction", "90"), ("Twist", "0")])
  wait(5s)
  expect verdict(tab)[0] == "The critic is snoring"
}

test "a watch that only bobs is told to swing wide, but not until it's in tune" {
  set_time_limit(120s)
  (act, setting, reading, advice) = each(
    (
      Act.six_points,
      ("Chain length", "290"),
      "1.97",
      "The star didn't close. Tune the watch to 2 bounces a swing.",
    ),
    (
      Act.overture,
      ("Air", "50"),
      "2.00",
      "10 are still awake. It never swung wide. Pull it well down and a little aside.",
    ),
  )
  tab = open_hurried(act)
  play(tab, [setting, ("Aside", "0")])
  wait_for_verdict(tab)
  expect tab.texts(css(".meter b")) == [reading] and verdict(tab) == ["Curtain!", advice]
}

test "as Act V starts, it fills one line and no more" {
  set_time_limit(120s)
  tab = open_hurried(:six_points)
  play(tab, [])
  wait(1_250ms)
  expect score(tab)[1..] == ["85 s left", "0 of 3 lines"]
  wait(750ms)
  expect score(tab)[1..] == ["82 s left", "1 of 3 lines"]
  wait(21s)
  expect score(tab)[1..] == ["0 s left", "1 of 3 lines"]
  expect verdict(tab)
    == ["Curtain!", "The star didn't close. Each step was 0°. Aim for a step of 60°."]
}

test "the watch swings on over a sleeping house until the star closes" {
  set_time_limit(120s)
  tab = open_hurried(:ten_points)
  play(tab, [("Twist", "61")])
  wait(7_750ms)
  expect score(tab) == ["10 of 10 asleep", "59 s left", "4 of 5 lines"]
  expect tab.is_visible("Catch the watch")
  wait(1s)
  expect score(tab) == ["10 of 10 asleep", "55 s left", "5 of 5 lines"]
  wait(2s)
  expect verdict(tab) == ["An ovation!", "A star of 10 points, and all asleep, in 40.7 s."]
  expect score(tab)[2] == "Star closed" and tab.count(css(".review button")) == 0
}

test "a star that has closed waits for the house to sleep" {
  set_time_limit(120s)
  tab = open_hurried(:six_points)
  play(tab, [("Twist", "48")])
  wait(7s)
  expect score(tab)[1..] == ["62 s left", "Star closed"] and verdict(tab).is_empty()
  wait(3s)
  expect verdict(tab) == ["An ovation!", "A star of 6 points, and all asleep, in 37.8 s."]
}

fn hint_for(line: Int) -> Text { "One more clean arm on the {line}° line closes the star." }

fn lines_and_hint(tab: BrowserTab) -> List<Text> { tab.texts(css(".lines, .hint")) }

test "the closing hint shows once every spoke is filled, until the watch is caught" {
  set_time_limit(120s)
  tab = open_hurried(:ten_points)
  play(tab, [("Twist", "61")])
  expect lines_and_hint(tab) == ["0 of 5 lines"]
  wait(7_750ms)
  expect tab.is_visible("59 s left") and lines_and_hint(tab) == ["4 of 5 lines"]
  wait(1s)
  expect tab.is_visible("55 s left") and lines_and_hint(tab) == ["5 of 5 lines", hint_for(144)]
  tab.click("Catch the watch")
  expect lines_and_hint(tab)
    == ["0 of 5 lines", "Drag the watch and let go. The chalk shows how the star will start."]
}

test "the closing hint goes when the star closes, though the watch swings on" {
  set_time_limit(120s)
  tab = open_hurried(:six_points)
  play(tab, [("Twist", "48")])
  wait(5_500ms)
  expect tab.is_visible("68 s left") and lines_and_hint(tab) == ["3 of 3 lines", hint_for(150)]
  wait(1_500ms)
  expect tab.is_visible("62 s left") and lines_and_hint(tab) == ["Star closed"]
  expect tab.is_visible("Catch the watch")
}

fn hints(tab: BrowserTab) -> List<Text> { tab.texts(css(".hint")) }

test "the closing hint names the run's first line, and says how far the latest arm missed" {
  set_time_limit(120s)
  tab = open_hurried(:six_points)
  play(tab, near_misses)
  wait(6_500ms)
  expect tab.is_visible("64 s left") and hints(tab).is_empty()
  wait(1_500ms)
  expect hints(tab) == ["One more clean arm on the 37° line closes the star."]
  wait(1_500ms)
  expect hints(tab) == ["Missed by 8°. One more clean arm on the 160° line closes the star."]
  wait(1_500ms)
  expect hints(tab) == ["Missed by 7°. One more clean arm on the 102° line closes the star."]
}

fn gap(one: Int, other: Int) -> Int {
  apart = (one - other).abs() % 180
  min(apart, 180 - apart)
}

// If the arms just before `end` have filled every spoke, this is the first one's line.
fn full_run(points: Int, clean_lines: [Heading?], end: Int) -> Int? {
  first = try try clean_lines.get(end - points / 2)
  for spoke in 0..points / 2 {
    wanted = first + spoke * 360 / points
    if not clean_lines[end - points / 2..end].any(
      arm => arm is some(line) and gap(line, wanted) <= 5
    ) {
      return none
    }
  }

  first
}

// README.md's rule for the hint, from the lines of the clean arms so far.
fn plain_hints(points: Int, clean_lines: [Heading?]) -> List<Text> {
  var miss = ""
  for i, arm in clean_lines {
    miss = ""
    (some(first), some(line)) = (full_run(points, clean_lines, i), arm) else continue
    if gap(first, line) <= 5 { return [] }
    miss = "Missed by {gap(first, line)}°. "
  }

  first = full_run(points, clean_lines, clean_lines.size) else return []
  ["{miss}One more clean arm on the {first}° line closes the star."]
}

// These miss in either direction, close after a miss, and have arms that aren't clean.
test "at every second of a try, the hint is true of the arms so far" {
  set_time_limit(120s)
  plays: List<(Act, Aside, Twist)> = [
    (:six_points, 46, -46), (:six_points, 60, 49), (:ten_points, 30, 59), (:twelve_points, 30, 21),
  ]
  (act, aside, twist) = each(plays)
  tab = open_hurried(act)
  play(tab, [("Aside", "{aside}"), ("Twist", "{twist}")])
  var model = Performance(act, act.first_tuning(), Pull { ..act.first_pull(), aside, twist })
  while model.verdict() is none {
    expect hints(tab) == plain_hints(act.seat_count, model.clean_lines())
    model.advance(240)
    wait(250ms)
  }

  expect hints(tab).is_empty()
}
