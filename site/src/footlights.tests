// What the score, the hints and the verdicts say. layouts.tests has where they stand.
import test_tabs { BrowserTab, css, wait }
import ./helpers { near_misses, open_hurried, play }
import ./rules/acts { Act }
import ./rules/gauge { Heading }
import ./rules/performance { Performance }
import ./rules/pull { Aside, Pull, Twist }

with test_tabs

fn hint_for(line: Int) -> Text { "One more clean arm on the {line}° line closes the star." }

fn lines_and_hint(tab: BrowserTab) -> List<Text> { tab.texts(css(".lines, .hint")) }

test "the closing hint shows once every spoke is filled, until the watch is caught" {
  set_time_limit(120s)
  tab = open_hurried(:ten_points)
  play(tab, [("Twist", "61")])
  expect lines_and_hint(tab) == ["0 of 5 lines"]
  wait(7_750ms)
  expect tab.is_visible("59 s left") and lines_and_hint(tab) == ["4 of 5 lines"]
  wait(1s)
  expect tab.is_visible("55 s left") and lines_and_hint(tab) == ["5 of 5 lines", hint_for(144)]
  tab.click("Catch the watch")
  expect lines_and_hint(tab)
    == ["0 of 5 lines", "Drag the watch and let go. The chalk shows how the star will start."]
}

test "the closing hint goes when the star closes, though the watch swings on" {
  set_time_limit(120s)
  tab = open_hurried(:six_points)
  play(tab, [("Twist", "48")])
  wait(5_500ms)
  expect tab.is_visible("68 s left") and lines_and_hint(tab) == ["3 of 3 lines", hint_for(150)]
  wait(1_500ms)
  expect tab.is_visible("62 s left") and lines_and_hint(tab) == ["Star closed"]
  expect tab.is_visible("Catch the watch")
}

fn hints(tab: BrowserTab) -> List<Text> { tab.texts(css(".hint")) }

test "the closing hint names the run's first line, and says how far the latest arm missed" {
  set_time_limit(120s)
  tab = open_hurried(:six_points)
  play(tab, near_misses)
  wait(6_500ms)
  expect tab.is_visible("64 s left") and hints(tab).is_empty()
  wait(1_500ms)
  expect hints(tab) == ["One more clean arm on the 37° line closes the star."]
  wait(1_500ms)
  expect hints(tab) == ["Missed by 8°. One more clean arm on the 160° line closes the star."]
  wait(1_500ms)
  expect hints(tab) == ["Missed by 7°. One more clean arm on the 102° line closes the star."]
}

fn gap(one: Int, other: Int) -> Int {
  apart = (one - other).abs() % 180
  min(apart, 180 - apart)
}

// If the arms just before `end` have filled every spoke, this is the first one's line.
fn full_run(points: Int, lines: [Heading?], end: Int) -> Int? {
  first = try try lines.get(end - points / 2)
  for spoke in 0..points / 2 {
    wanted = first + spoke * 360 / points
    if not lines[end - points / 2..end].any(arm => arm is some(line) and gap(line, wanted) <= 5) {
      return none
    }
  }

  first
}

// README.md's rule for the hint, from the lines of the clean arms so far.
fn plain_hints(points: Int, lines: [Heading?]) -> List<Text> {
  var miss = ""
  for i, arm in lines {
    miss = ""
    (some(first), some(line)) = (full_run(points, lines, i), arm) else continue
    if gap(first, line) <= 5 { return [] }
    miss = "Missed by {gap(first, line)}°. "
  }

  first = full_run(points, lines, lines.size) else return []
  ["{miss}One more clean arm on the {first}° line closes the star."]
}

// These miss in either direction, close after a miss, and have arms that aren't clean.
test "at every second of a try, the hint is true of the arms so far" {
  set_time_limit(120s)
  plays: List<(Act, Aside, Twist)> = [
    (:six_points, 46, -46), (:six_points, 60, 49), (:ten_points, 30, 59), (:twelve_points, 30, 21),
  ]
  (act, aside, twist) = each(plays)
  tab = open_hurried(act)
  play(tab, [("Aside", "{aside}"), ("Twist", "{twist}")])
  var model = Performance(act, act.first_tuning(), Pull { ..act.first_pull(), aside, twist })
  while model.verdict() is none {
    expect hints(tab) == plain_hints(act.seat_count, model.clean_lines())
    model.advance(240)
    wait(250ms)
  }

  expect hints(tab).is_empty()
}
