import test_tabs { BrowserTab, css, open_blank_tab, open_tab }

// Four frames a second keep a whole act quick to test, and the rules play out in the same way.
pub fn open_theatre() -> BrowserTab {
  tab = open_tab("/")
  tab.resize(1280, 800)
  tab.set_frame_rate(4)
  tab
}

pub fn open_touch_screen(width: Int, height: Int) -> BrowserTab {
  tab = open_blank_tab()
  tab.add_touch_screen()
  tab.resize(width, height)
  tab.visit("/")
  tab.set_frame_rate(4)
  tab
}

// Everyone who isn't wide awake.
pub fn drowsy(tab: BrowserTab) -> List<Text> {
  tab.texts(css("[aria-label=Volunteers] li")).filter(text => not text.contains("0 of"))
}

pub fn figures(tab: BrowserTab) -> List<Text> { tab.texts(css(".slider .shown")) }
