// These read pixels back, to check that the pictures show what the rules worked out.
import test_tabs { BrowserTab, TestColor, css, wait }
import vectors { Vec2, vec2, vec3 }
import ./helpers {
  balcony, from_above, near_misses, on_stage, open_hurried, open_theatre, play, set_sliders,
}
import ./picture/camera { on_floor }
import ./rules/pull { direction }

with test_tabs

fn color(tab: BrowserTab, canvas: Str, point: Vec2<F64>) -> TestColor {
  tab.color_at(css("#{canvas}"), point.x, point.y)
}

// Which of these bearings have a line on the dark rug, 11 cm from the middle.
fn marked(tab: BrowserTab, canvas: Str, bearings: [Int]) -> List<Int> {
  bearings.filter(bearing => {
    [-2, 0, 2].any(off => {
      place = direction(bearing + off) * 11.0
      point = if canvas == "stage" {
        balcony(tab).project(on_floor(place / 100.0))
      } else {
        from_above(tab, place)
      }

      color(tab, canvas, point).r > 90
    })
  })
}

test "both trails gain an arm along each measured line, and lose them when the watch is caught" {
  set_time_limit(120s)
  (tab, canvas) = (open_theatre(), each("stage", "overhead"))
  wait(6s)
  expect marked(tab, canvas, [0, 36, 144, 180, 324]) == [144, 324]
  wait(26s)
  expect marked(tab, canvas, [0, 18, 36, 144, 162, 180, 324]) == [0, 36, 144, 180, 324]
  tab.type("Aside", "0")
  wait(1s)
  expect marked(tab, canvas, [0, 36, 144, 180, 324]).is_empty()
}

test "the chalk shows the first arm before the watch is let go" {
  (tab, canvas) = (open_theatre(), each("stage", "overhead"))
  set_sliders(tab, [("Twist", "0"), ("Direction", "30")])
  wait(1s)
  expect marked(tab, canvas, [0, 30, 150, 210, 330]) == [30, 210]
}

// Near its tip an arm is just one faint line, so this looks at every pixel across it.
fn arm_reaches(tab: BrowserTab, bearing: Int, centimeters: F64) -> Bool {
  (tip, across) = (from_above(tab, direction(bearing) * centimeters), direction(90 - bearing))
  List
    .filled_by(9, i => tip + across * F64(i - 4))
    .any(point => color(tab, "overhead", point).r > 45)
}

// The first arm is along 144°, and the third along 180°. That one is 18 cm long in the usual air,
// and 12 in the thickest.
test "in thick air the chalk's later arms are shorter, and the trail's are too" {
  set_time_limit(120s)
  tab = open_hurried(:overture)
  wait(500ms)
  expect arm_reaches(tab, 144, 15.0) and arm_reaches(tab, 180, 15.0)
  tab.type("Air", "50")
  wait(500ms)
  expect arm_reaches(tab, 144, 15.0) and arm_reaches(tab, 180, 10.0)
  expect not arm_reaches(tab, 180, 13.0)
  tab.click("Let go")
  wait(23s)
  expect arm_reaches(tab, 144, 15.0) and arm_reaches(tab, 180, 10.0)
  expect not arm_reaches(tab, 180, 13.0)
}

test "the watch is drawn where it's held" {
  tab = open_theatre()
  set_sliders(tab, [("Aside", "150"), ("Direction", "180")])
  wait(1s)
  dial = TestColor { r: 251, g: 241, b: 218, a: 255 }
  expect color(tab, "overhead", from_above(tab, vec2(-15.0, 0.0))) == dial

  // This is between the dial's marks for three o'clock and for four.
  on_dial = on_stage(tab, -15.0, 9.5) + vec2(19.0, 0.0)
  expect color(tab, "stage", on_dial).b > 150
}

// The glove and its cuff are the only pale things near the top of the stage.
fn is_glove(tab: BrowserTab, point: Vec2<F64>) -> Bool { color(tab, "stage", point).b > 140 }

// The glove shows above where the chain hangs from, and none of it touches the stage's top edge.
fn shows_whole_hand(tab: BrowserTab, hanging_length: F64) -> Bool {
  (camera, hand) = (balcony(tab), vec3(0.0, 0.0, hanging_length))
  (pinch, centimeter) = (camera.project(hand), camera.scale_at(hand) / 100.0)
  palm = pinch + vec2(7.0, -5.0) * centimeter
  top_edge = List.filled_by(22, i => vec2(pinch.x + F64(i - 5) * centimeter, 0.0))
  palm.y > 0.0 and is_glove(tab, palm) and not top_edge.any(point => is_glove(tab, point))
}

test "the whole hand shows as Act IV starts, and with the chain at its longest" {
  set_time_limit(120s)
  tab = open_theatre()
  tab.click("Act IV: Full House")
  wait(500ms)
  expect shows_whole_hand(tab, 0.541)
  set_sliders(tab, [("Weight", "120"), ("Chain length", "360"), ("Stiffness", "50")])
  wait(500ms)
  expect shows_whole_hand(tab, 0.6)
}

test "a face has an arc for each swing that has crossed its view" {
  tab = open_theatre()
  wait(7s)
  lit = [0, 36].map(seat => {
    [54, -18, -90, -162, 126].map(arc => {
      color(tab, "overhead", from_above(tab, direction(seat) * 25.0 + direction(arc) * 3.89)).g
        > 120
    })
  })

  expect lit[0].count(is_lit => is_lit) == 0 and lit[1] == [true, true, true, false, false]
}

test "a volunteer's eyes follow the watch" {
  tab = open_theatre()
  tab.type("Aside", "150")

  // Ada sits on the right. These are the top and the bottom of her right-hand eye.
  eye = [0.42, -0.42].map(up => from_above(tab, vec2(25.32, up)))
  tab.type("Direction", "60")
  wait(1s)
  expect color(tab, "overhead", eye[0]).g + 80 < color(tab, "overhead", eye[1]).g
  tab.type("Direction", "300")
  wait(1s)
  expect color(tab, "overhead", eye[0]).g > color(tab, "overhead", eye[1]).g + 80
}

test "the latest swing's line is dashed, and those who saw it cross are lit" {
  tab = open_theatre()
  wait(7s)
  dashed = [37, 53, 143].filter(bearing => {
    [18.8, 19.2, 19.6, 20.0].any(
      out => color(tab, "overhead", from_above(tab, direction(bearing) * out)).r > 50
    )
  })

  lit = [0, 36, 72, 108, 144, 216].filter(seat => {
    color(tab, "overhead", from_above(tab, direction(seat) * 29.5)).a > 0
  })

  expect dashed == [143] and lit == [36, 72, 216]
}

// The faint lines and the lit ones near the rug's edge, where the trail doesn't reach.
fn spokes(tab: BrowserTab) -> (List<Int>, List<Int>) {
  var faint = List<Int>(), lit = List<Int>()
  for line in 0..180 by 18 {
    red = [line, line + 180].map(end => {
      color(tab, "overhead", from_above(tab, direction(end) * 19.5)).r
    })

    if red.all(it => it > 200) {
      lit.push(line)
    } else if red.any(it => it > 35) {
      faint.push(line)
    }
  }

  (faint, lit)
}

test "the rafters show the run's spokes, and light each as it's filled" {
  set_time_limit(120s)
  tab = open_hurried(:ten_points)
  play(tab, [("Twist", "61")])
  wait(500ms)
  expect spokes(tab) == ([], [])
  wait(7_250ms)
  expect tab.is_visible("59 s left") and spokes(tab) == ([36], [0, 72, 108, 144])
  wait(4s)
  expect tab.is_visible("An ovation!") and spokes(tab) == ([], [0, 36, 72, 108, 144])
  tab.type("Aside", "0")
  wait(500ms)
  expect spokes(tab) == ([], [])
}

// Which of these lines are white at both ends, where other filled spokes are gold.
fn standing_out(tab: BrowserTab, lines: [Int]) -> List<Int> {
  lines.filter(line => {
    [line, line + 180].all(end => {
      color(tab, "overhead", from_above(tab, direction(end) * 19.5)).b > 200
    })
  })
}

test "the spoke that the closing hint names stands out, for just as long as the hint shows" {
  set_time_limit(120s)
  tab = open_hurried(:six_points)
  play(tab, near_misses)
  wait(6_500ms)
  expect standing_out(tab, [37, 97, 157]).is_empty()
  wait(1_500ms)
  expect standing_out(tab, [37, 97, 157]) == [37]
  wait(1_500ms)
  expect standing_out(tab, [40, 100, 160]) == [160]
  wait(14s)
  expect tab.is_visible("3 of 3 lines") and tab.is_visible("Curtain!")
  expect standing_out(tab, [57, 117, 177]).is_empty()
}

// The color of whoever is in that seat, this many head radii to the right of their stool and above
// it.
fn sitter_color(tab: BrowserTab, seat: Int, right: F64, up: F64) -> TestColor {
  (camera, stool) = (balcony(tab), on_floor(direction(seat) * 0.385))
  color(tab, "stage", camera.project(stool) + vec2(right, -up) * (camera.scale_at(stool) * 0.033))
}

test "a coat has a lamp for each swing that has crossed its wearer's view" {
  tab = open_theatre()
  wait(7s)
  lamps = [-0.84, -0.42, 0.0, 0.42, 0.84].map(x => sitter_color(tab, 252, x, 2.0).g > 150)
  expect lamps == [true, true, true, false, false]
}

test "on the stage, Ada looks in toward the watch, and her eyelids sink as she tires" {
  tab = open_theatre()
  tab.click("Catch the watch")
  wait(1s)
  expect sitter_color(tab, 0, -0.15, 3.7).b < 80 and sitter_color(tab, 0, 0.1, 3.86).b > 230
  tab.click("Let go")
  wait(14s)
  expect sitter_color(tab, 0, 0.1, 3.86).b < 180
}
