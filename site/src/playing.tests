// Helpers that play the page as a person would, going only by what it shows.
import test_tabs { BrowserTab, css, open_blank_tab, open_tab, wait }
import ./flown { store_best }
import ./rules/flight { Flight }
import ./rules/lesson { Lesson }

// Ten frames a second is the slowest rate at which the game keeps up with the clock, and a small
// window is quicker to paint.
pub fn open_game() -> BrowserTab {
  tab = open_tab("/")
  tab.resize(900, 500)
  tab.set_frame_rate(10)
  tab.click("Step onto the balcony")
  wait(300ms)
  tab
}

// Opens the page on a touch screen, and leaves it at the opening screen. Back leads to `came_from`.
pub fn open_phone(width: Int, height: Int, came_from: Str? = none) -> BrowserTab {
  tab = open_blank_tab()
  tab.add_touch_screen()
  tab.resize(width, height)
  if came_from is some(address) { tab.visit(address) }
  tab.visit("/")
  tab.set_frame_rate(10)
  tab
}

// Goes on to lesson 1's balcony. With a `best` there, it goes by the top bar, as a person who's
// back to beat it would.
pub fn open_phone_balcony(width: Int, height: Int, best: Flight? = none) -> BrowserTab {
  tab = open_phone(width, height)
  if best is some(flight) {
    store_best(tab, :sideways_look, flight)
    go_to(tab, :sideways_look, by: :tap)
  } else {
    work(tab, "Step onto the balcony", :tap)
  }

  tab
}

// The ways to work a button.
pub type Means = click | enter_key | tap | other_thumb

pub fn work(tab: BrowserTab, button: Str, means: Means) {
  match means {
    :click => tab.click(button)
    :enter_key => tab.press_in(button, "enter")
    :tap => {
      tab.tap(button)

      // Another tap in the same place that came sooner would be taken for a double tap.
      wait(600ms)
    }
    :other_thumb => {
      tab.finger_down(button, 15.0, 15.0, finger: 2)
      tab.finger_up(finger: 2)
    }
  }
}

fn lesson_button(lesson: Lesson) -> Text { "nav button:nth-child({lesson.number()})" }

pub fn go_to(tab: BrowserTab, lesson: Lesson, by: Means = :click) {
  work(tab, css(lesson_button(lesson)), by)
}

// Gives up a dive that isn't paused.
pub fn let_fall(tab: BrowserTab, by: Means = :click) {
  for button in ["Pause", "Let it fall"] { work(tab, button, by) }
}

// Launches from the balcony, and gives up at once.
pub fn fly_a_miss(tab: BrowserTab, by: Means = :click) {
  work(tab, "Launch", by)
  let_fall(tab, by: by)
}

pub fn hold(tab: BrowserTab, key: Str, time: Duration) {
  tab.key_down(key)
  wait(time)
  tab.key_up(key)
}

pub fn sight(tab: BrowserTab) -> Text { tab.texts(css(".sight p")).join("") }

// Her speed, her drag and the time that's left.
pub fn readings(tab: BrowserTab) -> List<Text> { tab.texts(css(".instruments dd"))[..3] }

// How much watching is done, as in "Watched 3.0 s" or "Ready 5.2 s".
pub fn watching(tab: BrowserTab) -> Text { tab.texts(css(".watched > *")).join(" ") }

// It's none if no lead is shown.
pub fn lead(tab: BrowserTab) -> Text? { tab.texts(css(".lead")).first() }

pub fn to_go(tab: BrowserTab) -> Text { tab.texts(css(".to-go dd")).join("") }

// It's negative if she's behind. The badge's look has to agree with its words.
pub fn meters_ahead(tab: BrowserTab) -> F64 {
  words = lead(tab) else panic("no lead is shown")
  (is_ahead, is_behind) = (words.ends_with(" m ahead"), words.ends_with(" m behind"))
  expect (tab.count(css(".lead.ahead")) == 1) == is_ahead
  expect (tab.count(css(".lead.behind")) == 1) == is_behind
  if words == "Level" { return 0.0 }
  expect is_ahead or is_behind
  if is_ahead { number_in(words) } else { -number_in(words) }
}

// How many degrees to her right the gauge shows the marker.
pub fn bearing(tab: BrowserTab) -> F64 {
  tab.attribute(css(".spot"), "cx")?.to_float() else panic("the gauge has no marker")
}

pub fn heading(tab: BrowserTab) -> Text { tab.texts(css("h2")).join("") }

pub fn has_ended(tab: BrowserTab) -> Bool { tab.count(css(".verdict")) == 1 }

// Turns left on the balcony until her right eye is on the scrap, and launches.
pub fn launch_northward(tab: BrowserTab) {
  hold(tab, "left", 800ms)
  tab.click("Launch")
}

// Turns her head until she has found the scrap, and returns its real bearing.
pub fn find_scrap(tab: BrowserTab) -> F64 {
  hold(tab, "space", 1s)
  expect sight(tab) == "In sight, with her head turned"
  bearing(tab)
}

// Whether some of these scraps are far enough apart that a page which gave them away would differ.
pub fn are_well_apart(bearings: [F64]) -> Bool {
  bearings.any(one => bearings.any(other => one - other > 1.5))
}

// Taps the right arrow whenever the gauge shows the marker slipping back, until the dive ends.
pub fn fly_by_gauge(tab: BrowserTab) {
  while not has_ended(tab) {
    if bearing(tab) > 39.0 { hold(tab, "right", 100ms) } else { wait(100ms) }
  }
}

// The cells in one column of the comparison, where the fledgling's is 2, the ghost's is 3 and her
// best's is 4.
pub fn column(tab: BrowserTab, number: Int) -> List<Text> {
  tab.texts(css(".comparison tbody tr > :nth-child({number})"))
}

// The number at the start of a figure such as "10.20 s".
pub fn number_in(figure: Str) -> F64 {
  figure.replace("%", "").cut(' ').0.to_float() else panic("the figure has no number")
}

pub fn tally(tab: BrowserTab) -> Text { tab.texts(css(".tally")).join("") }

// How many feathers the top bar shows for each lesson.
pub fn feathers_shown(tab: BrowserTab) -> List<Int> {
  Lesson.all.map(lesson => tab.count(css("{lesson_button(lesson)} .earned")))
}

// What she has to beat, as in "Best 8.80 s".
pub fn record(tab: BrowserTab) -> Text { tab.texts(css(".record")).join("") }

// What a catch says about her best.
pub fn standing(tab: BrowserTab) -> Text { tab.texts(css(".standing")).join("") }

pub fn is_switched_on(tab: BrowserTab, button: Str) -> Bool {
  (tab.attribute(button, "aria-pressed") else panic("that isn't a switch")) == "true"
}

// What the opening screen says was lost.
pub fn losses(tab: BrowserTab) -> List<Text> { tab.texts(css(".alert")) }

pub fn headers(tab: BrowserTab) -> List<Text> { tab.texts(css(".comparison thead th")) }

// Holds an arrow for a tenth of a second if the marker has slipped from where it's wanted.
pub fn steer_marker_to(tab: BrowserTab, wanted: F64) {
  off_course = bearing(tab) - wanted
  if off_course.abs() < 2.0 {
    wait(100ms)
  } else {
    hold(tab, if off_course > 0.0 { "right" } else { "left" }, 100ms)
  }
}

// Keeps the marker at a bearing until "Lands in" reads so.
pub fn steer_until(tab: BrowserTab, wanted: F64, time_left: Str) {
  while readings(tab)[2] != time_left { steer_marker_to(tab, wanted) }
}

// Turns right on the balcony until her left eye is on the scrap, and launches.
pub fn launch_on_curve(tab: BrowserTab) {
  hold(tab, "right", 700ms)
  tab.click("Launch")
}

fn steer_until_ready(tab: BrowserTab, wanted: F64) {
  while not watching(tab).starts_with("Ready") { steer_marker_to(tab, wanted) }
}

// Flies straight at the marker, with her head turned until she's ready. That's the ghost's line,
// which the open sky keeps clear. In a strong wind she needs to glance again when the guess is
// stale.
pub fn catch_with_head_turned(tab: BrowserTab, glances: Bool = false) {
  if tab.is_visible("Launch") { tab.click("Launch") }
  tab.key_down("space")
  steer_until_ready(tab, 0.0)
  tab.key_up("space")
  while not has_ended(tab) {
    if glances and is_guess_stale(tab) {
      hold(tab, "space", 300ms)
    } else {
      steer_marker_to(tab, 0.0)
    }
  }

  expect heading(tab) == "Caught!"
}

fn is_guess_stale(tab: BrowserTab) -> Bool {
  sight(tab).strip_prefix("Guessing, within ") is some(radius) and number_in(radius) > 14.0
}

// Holds the scrap in her left band from the launch until she's ready, and then cuts straight in.
pub fn catch_by_cutting_in(tab: BrowserTab) {
  launch_on_curve(tab)
  steer_until_ready(tab, -36.0)
  while not has_ended(tab) { steer_marker_to(tab, 0.0) }
}

pub fn miss_in_another_tab() {
  other = open_game()
  other.click("Launch")
  other.press("r")
  other.close()
}
