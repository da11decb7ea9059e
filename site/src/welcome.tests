import test_tabs { BrowserTab, css, open_blank_tab, open_tab, wait }
import ./playing { feathers_shown, tally }
import ./rules/marker { seconds_to_size_up }

with test_tabs

test "the opening flight plays unless motion is unwanted, and isn't counted" {
  is_reduced = each(false, true)
  tab = open_blank_tab()
  tab.resize(900, 500)
  tab.set_reduced_motion(is_reduced)
  tab.visit("/")
  tab.set_frame_rate(10)
  start = tab.value("Moment of the replay")
  wait(8s)
  expect (tab.value("Moment of the replay") == start) == is_reduced
  expect tally(tab) == "0 caught · 0 missed" and tab.count(css("[aria-current=step]")) == 0
}

test "the welcome and the first lesson both explain the watching, and cutting in" {
  tab = open_tab("/")
  for is_welcome in [true, false] {
    expect tab.has_text(css(".advice"), "watched it for {seconds_to_size_up} seconds in all")
    expect tab.has_text(css(".advice"), "may cut straight in")
    if is_welcome { tab.click("Step onto the balcony") }
  }
}

const lost_logbook = "Your saved logbook couldn’t be read, so a new one has begun."

fn open_with_logbook(saved: Str?) -> BrowserTab {
  tab = open_blank_tab()
  tab.resize(390, 760)
  tab.store(:local, "logbook", saved)
  tab.visit("/")
  tab
}

test "a logbook with one bad value is said to be unreadable, and without it there's no notice" {
  (value, count, feathers) = each((7, "0 caught · 0 missed", 0), (2, "2 caught · 1 missed", 5))
  tab = open_with_logbook(
    `{"ends":["caught","caught","missed"],"feathers_by_lesson":{"sideways_look":3,"other_eye":`
      + "{value}}}"
  )
  expect tally(tab) == count and feathers_shown(tab).sum() == feathers
  expect tab.is_visible(lost_logbook) == (value == 7)
}

test "a first visit says nothing of a lost logbook" {
  expect not open_with_logbook(none).is_visible(lost_logbook)
}
