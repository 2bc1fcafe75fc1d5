import test_tabs { BrowserTab, css, wait }
import ./helpers { figures, open_hurried, open_theatre, pick_act, play, score, verdict }

with test_tabs

fn replay_best(tab: BrowserTab, time: Duration) -> List<Text> {
  tab.click("Set up my best")
  expect verdict(tab).is_empty()
  play(tab, [])
  wait(time)
  verdict(tab)
}

test "the best time for an act is kept, through a slower one and a reload" {
  set_time_limit(120s)
  tab = open_hurried(:wrong_chain)
  play(tab, [("Chain length", "240"), ("Stiffness", "75")])
  wait(15s)
  expect verdict(tab) == ["An ovation!", "All 6 were asleep in 28.9 s."]
  play(tab, [("Chain length", "300"), ("Stiffness", "60")])
  wait(20s)
  expect verdict(tab) == ["An ovation!", "All 6 were asleep in 35.9 s."]
  tab.reload()
  tab.click("Act I: The Wrong Chain")
  expect tab.texts(css(".best")) == ["Your best: 28.9 s"] and tab.count(css("nav svg")) == 1
  tab.click("Act II: The Heirloom")
  expect tab.count(css(".best")) == 0
}

test "a quicker ovation replaces the best time" {
  set_time_limit(120s)
  tab = open_hurried(:wrong_chain)
  play(tab, [("Chain length", "300"), ("Stiffness", "60")])
  wait(10s)
  expect tab.texts(css(".best")) == ["Your best: 35.9 s"]
  play(tab, [("Chain length", "240"), ("Stiffness", "75")])
  wait(8s)
  expect tab.texts(css(".best")) == ["Your best: 28.9 s"] and tab.count(css(".review button")) == 1
}

test "tabs that play at the same time keep the best time for each act between them" {
  set_time_limit(240s)
  quick = open_hurried(:wrong_chain)
  slow = open_hurried(:wrong_chain)
  other = open_hurried(:heirloom)
  play(quick, [("Chain length", "240"), ("Stiffness", "75")])
  play(slow, [("Chain length", "300"), ("Stiffness", "60")])
  play(other, [("Chain length", "300"), ("Stiffness", "115"), ("Down", "95"), ("Twist", "61")])
  wait(10s)
  expect verdict(slow) == ["An ovation!", "All 6 were asleep in 35.9 s."]
  expect slow.texts(css(".best")) == ["Your best: 28.9 s"]
  quick.reload()
  for (act, best) in [("Act I: The Wrong Chain", "28.9"), ("Act II: The Heirloom", "29.9")] {
    quick.click(act)
    expect quick.texts(css(".best")) == ["Your best: {best} s"]
  }

  // The slower tab saved last, and gets the quicker one's settings.
  expect replay_best(slow, 8s) == ["An ovation!", "All 6 were asleep in 28.9 s."]
  quick.click("Fast forward")
  expect replay_best(quick, 8s) == ["An ovation!", "All 10 were asleep in 29.9 s."]
}

test "saved times that can't be read are passed over" {
  tab = open_theatre()
  tab.store(:local, "records", "nonsense")
  tab.reload()
  tab.click("Act IV: Full House")
  expect score(tab) == ["0 of 14 asleep", "60 s left"] and tab.count(css(".best")) == 0
}

test "a saved time below zero is no best time, and the other acts keep theirs" {
  set_time_limit(120s)
  tab = open_theatre()
  tab.store(:local, "records", `{"tenths":{"wrong_chain":-5,"heirloom":400}}`)
  tab.reload()
  tab.click("Act II: The Heirloom")
  expect tab.texts(css(".best")) == ["Your best: 40.0 s"]
  tab.click("Act I: The Wrong Chain")
  expect tab.texts(css(".best")).is_empty()
  expect tab.count(css("nav svg")) == 1 and tab.count(css("nav [aria-pressed=true] svg")) == 0
  tab.click("Fast forward")
  play(tab, [("Weight", "80"), ("Stiffness", "80"), ("Chain length", "291")])
  wait(10s)
  expect tab.texts(css(".best")) == ["Your best: 34.5 s"] and tab.count(css("nav svg")) == 2
  tab.click("Act II: The Heirloom")
  expect tab.texts(css(".best")) == ["Your best: 40.0 s"]
}

test "a star that's out of tune saves nothing" {
  set_time_limit(120s)
  tab = open_hurried(:six_points)
  play(tab, [("Chain length", "290"), ("Twist", "54")])
  wait(10s)
  expect verdict(tab)[0] == "No applause" and tab.stored(:local, "records") is none
  play(tab, [("Chain length", "291")])
  wait(10s)
  expect verdict(tab)[0] == "An ovation!" and tab.texts(css(".best")) == ["Your best: 35.8 s"]
}

test "a time that was saved without settings gets them when it's equalled, but not from a slower win" {
  set_time_limit(120s)
  tab = open_hurried(:wrong_chain)
  tab.store(:local, "records", `{"tenths":{"wrong_chain":345}}`)
  play(tab, [("Chain length", "300"), ("Stiffness", "60")])
  wait(10s)
  expect verdict(tab)[1] == "All 6 were asleep in 35.9 s."
  expect tab.texts(css(".record > *")) == ["Your best: 34.5 s"]
  play(tab, [("Weight", "80"), ("Chain length", "291"), ("Stiffness", "80")])
  wait(10s)
  expect tab.texts(css(".record > *")) == ["Your best: 34.5 s", "Set up my best"]
  tab.click("Reset")
  tab.click("Let go")
  tab.click("Set up my best")
  expect figures(tab) == ["80 g", "29.1 cm", "7.8 N/m", "6.5 cm", "5.0 cm", "0°", "53%"]
  expect tab.is_visible("Let go")
}

test "on equal times the earlier settings stay, and win in that time after a reload" {
  set_time_limit(120s)
  tab = open_hurried(:six_points)
  won: List<Text> = ["An ovation!", "A star of 6 points, and all asleep, in 37.8 s."]
  for setting in [("Twist", "48"), ("Direction", "10")] {
    play(tab, [setting])
    wait(10s)
    expect verdict(tab) == won
  }

  tab.reload()
  tab.click("Act V: By Request")
  tab.click("Fast forward")
  expect replay_best(tab, 10s) == won and figures(tab)[5..] == ["0°", "48%"]
  tab.click("8 points")
  expect tab.count(css(".record")) == 0
}

test "a best wins in its own time, whatever was done with Air before it was set or set up" {
  set_time_limit(120s)
  tab = open_theatre()
  tab.type("Air", "50")
  pick_act(tab, :wrong_chain)
  tab.click("Fast forward")
  tuning = [("Weight", "70"), ("Chain length", "270"), ("Stiffness", "78")]
  pull = [("Down", "100"), ("Aside", "40"), ("Direction", "20"), ("Twist", "-45")]
  play(tab, tuning[..] + pull)
  wait(12s)
  won: List<Text> = ["An ovation!", "All 6 were asleep in 42.7 s."]
  expect verdict(tab) == won
  tab.reload()
  tab.type("Air", "2")
  pick_act(tab, :wrong_chain)
  tab.click("Fast forward")
  expect replay_best(tab, 12s) == won
  expect figures(tab) == ["70 g", "27.0 cm", "7.7 N/m", "10.0 cm", "4.0 cm", "20°", "-45%"]
}

test "a best that an earlier version of the page saved still opens, and wins in its time" {
  set_time_limit(120s)
  tab = open_theatre()
  tab.store(
    :local,
    "records",
    `{"tenths":{"eight_points":543},"settings":{"eight_points":{"tuning":{"weight":80,"length":300,"stiffness":80},"pull":{"down":95,"aside":30,"bearing":10,"twist":34}}}}`,
  )
  tab.reload()
  pick_act(tab, :eight_points)
  expect tab.texts(css(".requests button:has(svg)")) == ["8 points"]
  expect tab.count(css("nav svg")) == 0 and tab.texts(css(".best")) == ["Your best: 54.3 s"]
  tab.click("Fast forward")
  expect replay_best(tab, 14s) == ["An ovation!", "A star of 8 points, and all asleep, in 54.3 s."]
  expect figures(tab)[5..] == ["10°", "34%"]
}

test "a best for the heirloom that has another weight shows its time and no button" {
  tab = open_hurried(:heirloom)
  text = `{"tenths":{"heirloom":400},"settings":{"heirloom":{"tuning":{"weight":115,"length":300,"stiffness":115},"pull":{"down":95,"aside":30,"bearing":0,"twist":61}}}}`
  tab.store(:local, "records", text)
  expect tab.texts(css(".record > *")) == ["Your best: 40.0 s", "Set up my best"]
  tab.store(:local, "records", text.replace(`"weight":115`, `"weight":80`))
  expect tab.texts(css(".record > *")) == ["Your best: 40.0 s"]
}
