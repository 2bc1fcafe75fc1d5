// What the page's tests share: opening it, playing an act, and reading it back.
import test_tabs { BrowserTab, css, open_blank_tab, open_tab, wait }
import vectors { Vec2, vec2, vec3 }
import ./picture/camera { Camera }
import ./rules/acts { Act }

// Four frames a second keep a whole act quick to test, and the rules play out in the same way.
pub fn open_theatre() -> BrowserTab {
  tab = open_tab("/")
  tab.resize(1280, 800)
  tab.set_frame_rate(4)
  tab
}

pub fn open_touch_screen(width: Int, height: Int) -> BrowserTab {
  tab = open_blank_tab()
  tab.add_touch_screen()
  tab.resize(width, height)
  tab.visit("/")
  tab.set_frame_rate(4)
  tab
}

table buttons_for(act: Act) -> List<Str> {
  :overture      => ["Overture"]
  :wrong_chain   => ["Act I: The Wrong Chain"]
  :heirloom      => ["Act II: The Heirloom"]
  :critic        => ["Act III: The Critic"]
  :full_house    => ["Act IV: Full House"]
  :six_points    => ["Act V: By Request"]
  :eight_points  => ["Act V: By Request", "8 points"]
  :ten_points    => ["Act V: By Request", "10 points"]
  :twelve_points => ["Act V: By Request", "12 points"]
}

pub fn pick_act(tab: BrowserTab, act: Act) {
  for button in buttons_for(act) { tab.click(button) }
}

// The act at its start, with the watch held. Fast forward is on, so each second of waiting plays
// four.
pub fn open_hurried(act: Act, touch_screen: (Int, Int)? = none) -> BrowserTab {
  tab = match touch_screen {
    some((width, height)) => open_touch_screen(width, height)
    none => open_theatre()
  }

  if act == :overture { tab.click("Catch the watch") } else { pick_act(tab, act) }
  tab.click("Fast forward")
  tab
}

// A setting is a slider's label and its own number, such as millimeters for a length.
pub fn set_sliders(tab: BrowserTab, settings: [(Str, Str)]) {
  for (label, setting) in settings { tab.type(label, setting) }
}

pub fn play(tab: BrowserTab, settings: [(Str, Str)]) {
  set_sliders(tab, settings)
  tab.click("Let go")
}

pub const tuned: List<(Str, Str)> = [("Weight", "80"), ("Chain length", "300"), ("Stiffness", "80")]

// With 6 points, the arms' lines are 151°, 94°, 37°, 160°, 102°, 45°, 167° and so on, so the star
// never quite closes.
pub const near_misses: List<(Str, Str)> = [("Aside", "46"), ("Twist", "46")]

// The last second lets the verdict's card come to rest.
pub fn wait_for_verdict(tab: BrowserTab) {
  while verdict(tab).is_empty() { wait(2s) }
  wait(1s)
}

pub fn score(tab: BrowserTab) -> List<Text> { tab.texts(css(".score p")) }

pub fn verdict(tab: BrowserTab) -> List<Text> { tab.texts(css(".review h2, .review p")) }

// Everyone who isn't wide awake.
pub fn drowsy(tab: BrowserTab) -> List<Text> {
  tab.texts(css("[aria-label=Volunteers] li")).filter(text => not text.contains("0 of"))
}

pub fn figures(tab: BrowserTab) -> List<Text> { tab.texts(css(".slider .shown")) }

// The camera that the stage's canvas is painted through, at the size that it has now.
pub fn balcony(tab: BrowserTab) -> Camera {
  box = tab.bounding_box(css("#stage"))
  Camera { width: box.width, height: box.height }
}

// The point on the stage's canvas of a watch that's this many centimeters right and down.
pub fn on_stage(tab: BrowserTab, right: F64, down: F64) -> Vec2<F64> {
  balcony(tab).project(vec3(right, 0.0, -down) / 100.0)
}

// The point on the overhead canvas, which is 60 cm across and has the back of the stage at its top.
pub fn from_above(tab: BrowserTab, centimeters: Vec2<F64>) -> Vec2<F64> {
  vec2(30.0 + centimeters.x, 30.0 - centimeters.y)
    * (tab.bounding_box(css("#overhead")).width / 60.0)
}
