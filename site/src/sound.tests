import test_tabs { css, wait }
import ./helpers { open_hurried, open_theatre, play, tuned }
import ./rules/plays { played }
import ./rules/pull { Pull }
import ./rules/tuning { Tuning }

expect [0, 36, 72, 108, 144, 179].map(heading => note_for(Heading(heading))) == scale

test "sound is off until it's asked for, and the show goes on with it" with test_tabs {
  set_time_limit(120s)
  tab = open_theatre()
  expect tab.attribute("Sound", "aria-pressed") == "false"
  tab.click("Sound")
  wait(32s)
  expect tab.attribute("Sound", "aria-pressed") == "true" and tab.is_visible("An ovation!")
}

data Listener {}

Listener is Speaker {
  fn play(self, _frequency: F64, _seconds: F64) {}
}

// The frequency of every note that has been started.
fn heard() -> List<F64> { Speaker.play.calls.map(call => call.args.frequency) }

test "each swing rings its note and each rise in the score a chord, until the sound is turned off"
    with test_tabs, Speaker = Listener {} {
  set_time_limit(120s)
  tab = open_theatre()
  tab.click("Sound")
  expect heard() == [440.0]

  // The arms are at 143, 72, 0, 108 and 36 degrees, and the score rises to 2, 6 and 10.
  wait(32s)
  chord: List<F64> = [110.0, 164.81, 261.63]
  overture = [783.99, 783.99, 783.99, 587.33, 587.33, 587.33, 440.0, 440.0][..]
    + chord
    + [440.0, 659.25, 659.25]
    + chord
    + [659.25, 523.25, 523.25]
    + chord
  expect tab.is_visible("An ovation!") and heard()[1..] == overture
  tab.click("Wake them")
  wait(1s)
  expect heard()[1..] == overture
  tab.click("Sound")
  tab.click("Let go")
  wait(32s)
  expect tab.is_visible("An ovation!") and heard()[1..] == overture
}

test "a lone sleeper gets a chord, and the critic gets none" with test_tabs, Speaker = Listener {} {
  set_time_limit(120s)
  tab = open_hurried(:critic)
  tab.click("Sound")
  play(tab, tuned + [("Direction", "75"), ("Twist", "20")])
  wait(15s)
  expect tab.is_visible("The critic is snoring") and tab.is_visible("1 of 6")
  expect heard().filter(frequency => frequency < 440.0) == lullaby_chord
}

test "nothing rings before the sound is turned on, or is saved up for then"
    with test_tabs, Speaker = Listener {} {
  tab = open_theatre()
  tab.click("Fast forward")
  wait(9s)
  expect tab.is_visible("An ovation!") and heard().is_empty()
  tab.click("Sound")
  wait(1s)
  expect heard() == [440.0]
}

// A short, stiff chain that's pulled hard swings in well under the second that each frame plays.
const quick_watch: List<(Str, Str)> = [
  ("Weight", "50"), ("Chain length", "248"), ("Stiffness", "125"), ("Down", "81"), ("Aside", "94"),
  ("Twist", "47"),
]

test "two swings in one slow frame ring a note each" with test_tabs, Speaker = Listener {} {
  set_time_limit(120s)
  tab = open_hurried(:overture)
  tab.click("Sound")
  play(tab, quick_watch)
  wait(8s)
  expect tab.texts(css("dd"))[0] == "{heard()[1..].count(frequency => frequency >= 440.0)}"
}

test "the notes are those of the swings so far, at any frame rate and on a second try"
    with test_tabs, Speaker = Listener {} {
  set_time_limit(120s)
  tab = open_hurried(:overture)
  tab.click("Sound")
  performance = played(
    :overture,
    Tuning { weight: 50, length: 248, stiffness: 125 },
    Pull { down: 81, aside: 94, bearing: 0, twist: 47 },
  )
  var expected: List<F64> = [440.0]
  for rate in [2, 4, 5, 12] {
    tab.set_frame_rate(rate)
    tab.click("Reset")
    play(tab, quick_watch)
    wait(3s)
    count = tab.texts(css("dd"))[0].to_int() else panic("the swings aren't counted")
    expected += performance.audience.swings[..count].map(swing => note_for(swing.heading))
    expect count >= 4 and heard().filter(frequency => frequency >= 440.0) == expected
  }
}
