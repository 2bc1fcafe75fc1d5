import test_tabs { BrowserTab, css, wait }
import ./helpers { drowsy, figures, open_hurried, play, score }

with test_tabs

test "Act IV's ovation leads on to Act V, which the bill lists once" {
  set_time_limit(120s)
  tab = open_hurried(:full_house)
  in_tune = [("Weight", "80"), ("Chain length", "240"), ("Stiffness", "100")]
  play(tab, in_tune[..] + [("Down", "90"), ("Aside", "50"), ("Direction", "90"), ("Twist", "60")])
  wait(15s)
  tab.click("On to Act V")
  expect tab.texts(css("nav b")) == ["I", "II", "III", "IV", "V"]
  expect tab.attribute("Act V: By Request", "aria-pressed") == "true"
  expect figures(tab) == ["80 g", "30.0 cm", "7.8 N/m", "9.5 cm", "3.0 cm", "0°", "0%"]
  expect score(tab)[0] == "0 of 6 asleep" and tab.is_visible("90 s left")
}

fn picked(tab: BrowserTab) -> List<Text> { tab.texts(css(".requests [aria-pressed=true]")) }

fn won_requests(tab: BrowserTab) -> List<Text> { tab.texts(css(".requests button:has(svg)")) }

test "another request catches the watch and keeps the sliders, and Reset keeps the request" {
  tab = open_hurried(:six_points)
  expect tab.texts(css(".requests button")) == ["6 points", "8 points", "10 points", "12 points"]
  play(tab, [("Weight", "81"), ("Twist", "48")])
  wait(2s)
  tab.click("6 points")
  expect picked(tab) == ["6 points"] and not drowsy(tab).is_empty()
  tab.click("12 points")
  expect score(tab) == ["0 of 12 asleep", "90 s left", "0 of 6 lines"] and drowsy(tab).is_empty()
  expect figures(tab) == ["81 g", "30.0 cm", "7.8 N/m", "9.5 cm", "3.0 cm", "0°", "48%"]
  expect tab.is_visible("Let go") and tab.has_text(css(".notes"), "Aim for a step of 30°.")
  tab.click("Act V: By Request")
  expect picked(tab) == ["12 points"] and figures(tab)[6] == "48%"
  expect tab.attribute("Act V: By Request", "aria-pressed") == "true"
  tab.click("Reset")
  expect picked(tab) == ["12 points"]
  expect figures(tab) == ["80 g", "30.0 cm", "7.8 N/m", "9.5 cm", "3.0 cm", "0°", "0%"]
  tab.click("Act IV: Full House")
  expect picked(tab).is_empty() and score(tab).size == 2
  tab.click("Act V: By Request")
  expect picked(tab) == ["6 points"]
}

test "each request has its own best, and the bill stars Act V once all four are won" {
  set_time_limit(120s)
  tab = open_hurried(:six_points)
  var won = List<Text>()
  for (request, twist, direction, best) in [
    ("6 points", "48", "0", "37.8"),
    ("12 points", "22", "0", "51.8"),
    ("8 points", "34", "10", "54.3"),
    ("10 points", "61", "0", "40.7"),
  ] {
    tab.click(request)
    expect tab.count(css(".best, nav svg")) == 0
    play(tab, [("Twist", twist), ("Direction", direction)])
    wait(14s)
    won.push(request)
    expect tab.texts(css(".best")) == ["Your best: {best} s"]
    expect won_requests(tab).sorted() == won.sorted()
  }

  expect tab.count(css("nav svg")) == 1 and tab.count(css("nav [aria-pressed=true] svg")) == 1
}
