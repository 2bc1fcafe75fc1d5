// These measure the page in each of style.css's layouts. What's laid over the stage is measured
// against where the camera puts what's on it.
import test_tabs { BoundingBox, BrowserTab, css, wait }
import vectors { Vec2, vec2 }
import ./helpers {
  balcony, near_misses, open_hurried, open_theatre, open_touch_screen, pick_act, play, verdict,
  wait_for_verdict,
}
import ./picture/camera { on_floor }
import ./rules/acts { Act, billed }
import ./rules/performance { Verdict }
import ./rules/pull { direction }
import ./wording

with test_tabs

test "it fits a phone, a tablet and a small laptop" {
  tab = open_theatre()
  (width, height) = each((320, 568), (390, 760), (820, 1100), (1030, 640))
  tab.resize(width, height)
  expect not tab.overflows_horizontally(css("html"))
  expect not tab.bounding_box(css("#cue")).overlaps(tab.bounding_box("Fast forward"))
}

test "with everything won, the whole bill and all four requests fit on any screen" {
  set_time_limit(120s)
  tab = open_hurried(:six_points)
  times = Act.all[1..].map(act => "\"{act.name}\":900").join(",")
  tab.store(:local, "records", `{"tenths":{` + times + "}}")
  play(tab, [("Twist", "48")])
  wait(10s)
  expect tab.count(css("nav svg, .requests svg")) == 9 and tab.is_visible("Set up my best")
  for (width, height) in [
    (1280, 800), (1265, 800), (1030, 640), (390, 800), (320, 568), (760, 360), (720, 360),
    (568, 320),
  ] {
    tab.resize(width, height)
    for part in ["html", ".marquee", "nav", ".props", ".requests"] {
      expect not tab.overflows_horizontally(css(part))
    }

    boxes = tab.bounding_boxes(css("h1, .marquee button, .notes button, .notes p"))
    for i, box in boxes {
      expect box.x >= 0.0 and box.x + box.width <= F64(width)
      expect not boxes[..i].any(other => box.overlaps(other))
    }

    // On a wide screen, the bill stays on the title's line.
    if width > 1024 { expect tab.bounding_box(css(".marquee")).height < 60.0 }
  }
}

test "on a phone, the stage stays in sight while the last slider is set" {
  tab = open_theatre()
  tab.resize(390, 760)
  for label in ["Twist", "Air"] {
    tab.focus(label)
    stage = tab.bounding_box(css(".stage"))
    expect stage.y >= 0.0 and not stage.overlaps(tab.bounding_box(label))
  }
}

test "on a laptop, the overture's eight sliders all show without scrolling" {
  tab = open_theatre()
  sliders = tab.bounding_boxes(css(".slider"))
  expect sliders.size == 8 and sliders.all(box => box.y >= 0.0 and box.y + box.height <= 800.0)
}

test "on a phone, Air can be reached, and nothing scrolls sideways" {
  tab = open_theatre()
  (width, height) = each((390, 800), (568, 320))
  tab.resize(width, height)
  tab.focus("Air")
  box = tab.bounding_box("Air")
  expect box.y >= 0.0 and box.y + box.height <= F64(height)
  expect not box.overlaps(tab.bounding_box(css(".stage")))
  for part in ["html", ".props"] { expect not tab.overflows_horizontally(css(part)) }
}

test "on a short screen, the help opens at its start" {
  tab = open_theatre()
  (width, height) = each((390, 640), (760, 360))
  tab.resize(width, height)
  tab.click("How it works")
  wait(1s)
  expect tab.bounding_box(css("dialog h2")).y > tab.bounding_box(css("dialog")).y
  expect tab.is_focused("Back to the show")
}

// An act is set up on a touch screen that has every control in sight, which is then resized.
const roomy = (1280, 800)

// Besides common sizes, these have the least room on each side of the style sheets' breakpoints.
const sideways_phones = [
  (568, 280), (568, 319), (568, 320), (568, 378), (640, 360), (641, 280), (667, 375), (720, 280),
  (760, 300), (760, 360), (844, 390), (956, 440), (1100, 280),
]

// Where each face is on the screen, with room for a hat or a nod, and then the star's rug.
fn faces_and_star(tab: BrowserTab, act: Act) -> List<BoundingBox> {
  (stage, camera) = (tab.bounding_box(css("#stage")), balcony(tab))
  var boxes = act.seats().map(seat => {
    stool = on_floor(direction(seat) * 0.385)
    head = camera.scale_at(stool) * 0.033
    box_round(stage, camera.project(stool) - vec2(0.0, 3.7 * head), vec2(1.4, 1.4) * head)
  })

  rug = on_floor(vec2(0.0, -0.03))
  boxes.push(box_round(stage, camera.project(rug), vec2(0.31, 0.19) * camera.scale_at(rug)))
  boxes
}

fn box_round(stage: BoundingBox, middle: Vec2<F64>, reach: Vec2<F64>) -> BoundingBox {
  corner = vec2(stage.x, stage.y) + middle - reach
  BoundingBox { x: corner.x, y: corner.y, width: 2.0 * reach.x, height: 2.0 * reach.y }
}

fn is_inside(inner: BoundingBox, outer: BoundingBox) -> Bool {
  inner.x >= outer.x
    and inner.y >= outer.y
    and inner.x + inner.width <= outer.x + outer.width
    and inner.y + inner.height <= outer.y + outer.height
}

// The buttons, the score and the hint or verdict are whole, on the stage and on the first screen,
// and none covers another.
fn expect_all_on_stage(tab: BrowserTab, width: Int, height: Int, with_score: Bool = true) {
  tab.resize(width, height)
  expect tab.bounding_box(css(".marquee")).y == 0.0
  screen = BoundingBox { x: 0.0, y: 0.0, width: F64(width), height: F64(height) }
  stage = tab.bounding_box(css(".stage"))
  var boxes = tab.bounding_boxes(css(".buttons button, .hint, .review"))
  expect boxes.size == 3
  if with_score { boxes.append(tab.bounding_boxes(css(".score p"))) }
  for i, box in boxes {
    expect is_inside(box, stage) and is_inside(box, screen)
    expect not boxes[..i].any(other => box.overlaps(other))
  }

  if tab.count(css(".review")) > 0 {
    card = tab.bounding_box(css(".review"))
    expect tab.bounding_boxes(css(".review > *")).all(part => is_inside(part, card))
  }
}

// Nor does any of them hide a face or the star.
fn expect_all_in_sight(tab: BrowserTab, act: Act, width: Int, height: Int) {
  expect_all_on_stage(tab, width, height)
  pictured = faces_and_star(tab, act)
  laid_over = tab.bounding_boxes(css(".hint, .review, .score p, .buttons button"))
  expect laid_over.size == if act.request() is none { 5 } else { 6 }
  for box in pictured {
    expect box.x >= 0.0 and box.x + box.width <= F64(width)
    expect box.y >= 0.0 and box.y + box.height <= F64(height)
    expect not laid_over.any(other => box.overlaps(other))
  }
}

// The last two are too tall for their width to have the verdict beside the ring.
fn expect_fit_on_any_phone(tab: BrowserTab, act: Act) {
  for (width, height) in sideways_phones { expect_all_in_sight(tab, act, width, height) }
  expect_all_on_stage(tab, 641, 428)

  // This one is laid out as if it were upright, so a verdict takes the score's place.
  expect_all_on_stage(tab, 568, 379, with_score: tab.count(css(".review")) == 0)
}

test "on a phone that's on its side, a verdict hides nothing, and the buttons are on the screen" {
  set_time_limit(120s)
  hardest: List<(Str, Str)> = [("Down", "120"), ("Aside", "150")]
  (act, settings, headline) = each(
    (Act.overture, hardest[..0], "An ovation!"),
    (Act.wrong_chain, hardest[..], "No applause"),
    (Act.critic, (hardest + [("Direction", "90"), ("Twist", "0")])[..], "The critic is snoring"),
  )
  tab = open_hurried(act, touch_screen: roomy)
  play(tab, settings)
  wait_for_verdict(tab)
  expect verdict(tab)[0] == headline
  expect_all_in_sight(tab, act, 760, 360)
  expect_all_in_sight(tab, act, 844, 390)
}

// Each is as tall as its verdict gets, and has the most seats that it can.
table wordiest(ending: Verdict) -> (Act, List<(Str, Str)>) {
  :ovation       => (:full_house, [("Weight", "80"), ("Chain length", "240"), ("Stiffness", "100"), ("Down", "90"), ("Aside", "50"), ("Direction", "90"), ("Twist", "60")])
  :no_applause   => (:full_house, [("Down", "120"), ("Aside", "150"), ("Twist", "53")])
  :critic_asleep => (:critic, [("Down", "120"), ("Aside", "150"), ("Direction", "90"), ("Twist", "0")])
  :out_of_time   => (:full_house, [("Stiffness", "90"), ("Down", "0"), ("Aside", "150"), ("Twist", "100")])
}

test "no verdict hides anything, even at its longest, on any size of phone that's on its side" {
  set_time_limit(120s)
  ending = each(Verdict.all)
  (act, settings) = wordiest(ending)
  tab = open_hurried(act, touch_screen: roomy)
  play(tab, settings)
  wait_for_verdict(tab)
  expect verdict(tab)[0] == wording.headline(ending)
  expect_fit_on_any_phone(tab, act)
}

test "each of Act V's verdicts hides nothing on a sideways phone, and just the score on an upright one" {
  set_time_limit(120s)
  scribble: List<(Str, Str)> = [
    ("Chain length", "240"), ("Stiffness", "100"), ("Down", "120"), ("Aside", "150"),
    ("Twist", "48"),
  ]

  // The first gets the longest advice that there is, and the second can't be helped by turning.
  ragged: List<(Str, Str)> = [
    ("Down", "91"), ("Aside", "61"), ("Direction", "219"), ("Twist", "22"),
  ]
  feeble: List<(Str, Str)> = [
    ("Weight", "74"), ("Chain length", "245"), ("Stiffness", "91"), ("Down", "65"), ("Aside", "21"),
    ("Twist", "34"),
  ]
  endings: List<(Act, List<(Str, Str)>, Str)> = [
    (:twelve_points, [("Twist", "22")], "An ovation!"),
    (:six_points, [("Chain length", "290"), ("Twist", "54")], "No applause"),
    (:ten_points, [("Twist", "63")], "Curtain!"),
    (:eight_points, [("Twist", "34")], "Curtain!"),
    (:twelve_points, scribble, "Curtain!"),
    (:ten_points, ragged, "Curtain!"),
    (:eight_points, feeble, "Curtain!"),
  ]
  (act, settings, headline) = each(endings)
  tab = open_hurried(act, touch_screen: roomy)
  play(tab, settings)
  wait_for_verdict(tab)
  expect verdict(tab)[0] == headline
  expect_fit_on_any_phone(tab, act)
  tab.resize(390, 800)
  card = tab.bounding_box(css(".review"))
  for line in tab.bounding_boxes(css(".score p")) {
    expect card.y <= line.y and line.y + line.height <= card.y + card.height
  }

  expect not faces_and_star(tab, act).any(box => box.overlaps(card))
}

test "while Act V waits, its score and the hint keep off the faces, the buttons and each other" {
  tab = open_theatre()
  pick_act(tab, :twelve_points)
  for (width, height) in [(1280, 800), (390, 800), (760, 360), (568, 320)] {
    tab.resize(width, height)
    words = tab.bounding_boxes(css(".score p, .hint"))
    others = faces_and_star(tab, :twelve_points) + tab.bounding_boxes(css(".buttons button"))
    expect words.size == 4
    for i, box in words {
      expect not (others + words[..i]).any(other => box.overlaps(other))
    }
  }
}

test "the closing hint keeps off the faces, the buttons and the score, for every request" {
  set_time_limit(120s)
  requests: List<(Act, Str)> = [
    (:six_points, "48"), (:eight_points, "34"), (:ten_points, "61"), (:twelve_points, "22"),
  ]
  (act, twist) = each(requests)
  tab = open_hurried(act, touch_screen: roomy)
  play(tab, [("Twist", twist)])
  while not tab.has_text(css(".message"), "closes the star") { wait(500ms) }
  expect_fit_on_any_phone(tab, act)
  for (width, height) in [(1280, 800), (390, 800)] {
    tab.resize(width, height)
    hint = tab.bounding_box(css(".hint"))
    others = faces_and_star(tab, act) + tab.bounding_boxes(css(".score p, .buttons button"))
    expect hint.y + hint.height <= F64(height) and not others.any(other => hint.overlaps(other))
    expect tab.has_text(css(".hint"), "closes the star")
      and not tab.overflows_horizontally(css("html"))
  }
}

test "on a short phone, Act V's buttons and words show whole, from the pull to the curtain" {
  set_time_limit(120s)
  phones = [(640, 280), (667, 300), (568, 280)]
  tab = open_hurried(:six_points, touch_screen: roomy)
  play(tab, near_misses)
  tab.click("Catch the watch")
  for (width, height) in phones { expect_all_on_stage(tab, width, height) }
  tab.click("Let go")
  wait(9_500ms)
  expect tab.has_text(css(".hint"), "Missed by 8°.")
  for (width, height) in phones { expect_all_on_stage(tab, width, height) }
  wait(15s)
  expect tab.is_visible("Curtain!")
  for (width, height) in phones { expect_all_on_stage(tab, width, height) }
}

test "the hints to grab and to drag the watch fit any sideways phone, in every act" {
  set_time_limit(120s)
  tab = open_touch_screen(1280, 800)
  expect tab.texts(css(".hint")) == ["Grab the watch whenever you like, or go on to Act I."]
  expect_fit_on_any_phone(tab, :overture)
  tab.click("Catch the watch")
  for act in billed {
    pick_act(tab, act)
    expect_fit_on_any_phone(tab, act)
  }
}

test "the longest closing hint fits any sideways phone, and keeps off the faces on an upright one" {
  set_time_limit(120s)
  tab = open_hurried(:six_points, touch_screen: roomy)
  play(tab, near_misses)
  wait(9_500ms)
  expect tab.has_text(css(".hint"), "Missed by 8°.")
  expect_fit_on_any_phone(tab, :six_points)
  expect_all_in_sight(tab, :six_points, 390, 664)
  expect_all_on_stage(tab, 320, 568)
}
