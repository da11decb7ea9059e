// Helpers that play the page as a person would, going only by what it shows.
import test_tabs { BrowserTab, css, open_tab, wait }

// Ten frames a second is the slowest rate at which the game keeps up with the clock.
pub fn open_game() -> BrowserTab {
  tab = open_tab("/")
  tab.set_frame_rate(10)
  wait(300ms)
  tab
}

pub fn hold(tab: BrowserTab, key: Str, time: Duration) {
  tab.key_down(key)
  wait(time)
  tab.key_up(key)
}

pub fn sight(tab: BrowserTab) -> Text { tab.texts(css(".sight p")).join("") }

// Her speed, her drag and the time that's left.
pub fn readings(tab: BrowserTab) -> List<Text> { tab.texts(css(".instruments dd")) }

// How many degrees to her right the gauge shows the marker.
pub fn bearing(tab: BrowserTab) -> F64 {
  tab.attribute(css(".spot"), "cx")?.to_float() else panic("the gauge has no marker")
}
