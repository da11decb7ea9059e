// What's in view on a phone, with no scrolling by hand.
import test_tabs { BoundingBox, BrowserTab, css, wait }
import ./flown { catch_in }
import ./playing {
  catch_by_cutting_in, fly_a_miss, go_to, heading, let_fall, open_phone_balcony, record, standing,
  work,
}
import ./rules/lesson { Lesson }

with test_tabs

data Phone { tab: BrowserTab, width: Int, height: Int }

// It's on lesson 1's balcony, where her best is 10.00 s.
fn Phone.new(width: Int, height: Int) -> Phone {
  Phone { tab: open_phone_balcony(width, height, best: catch_in(500)), width, height }
}

fn Phone.turn(edit self) {
  (@width, @height) = (@height, @width)
  @tab.resize(@width, @height)
  wait(200ms)
}

// A scroll stops on a whole pixel, where a box may not.
fn is_inside(box: BoundingBox, frame: BoundingBox) -> Bool {
  box.x > frame.x - 1.0
    and box.y > frame.y - 1.0
    and box.x + box.width < frame.x + frame.width + 1.0
    and box.y + box.height < frame.y + frame.height + 1.0
}

// The parts that are cut off by the window, or by the panel if they're in that.
fn Phone.cut_off(self, selectors: [Str]) -> List<Text> {
  window = BoundingBox { x: 0.0, y: 0.0, width: F64(@width), height: F64(@height) }
  panel = @tab.bounding_box(css(".panel"))
  selectors
    .filter(selector => {
      @tab.bounding_boxes(css(selector)).any(box => {
        not is_inside(box, window) or (selector.starts_with(".panel") and not is_inside(box, panel))
      })
    })
    .map(selector => "{selector} at {@width} by {@height}")
}

fn Phone.expect_whole_dive(self) {
  var parts: List<Str> = ["canvas", ".touch-pad button", ".gauge", ".instruments dl > div"]
  parts.push(".panel .actions button")
  if not @tab.is_visible("Launch") { parts.push(".lead") }
  if @tab.is_visible("Paused") { parts.push(".pause-notice") }
  expect @cut_off(parts) == []
  expect @tab.bounding_box(css("canvas")).height >= 150.0
  expect @tab.bounding_box(css(".gauge")).width >= 200.0
  for part in ["html", ".strip", ".instruments dl > div", ".panel"] {
    expect not @tab.overflows_horizontally(css(part))
  }
}

test "a short screen shows the whole dive, on a second try too, and after it's turned" {
  set_time_limit(120s)
  (width, height) = each((568, 320), (360, 512), (320, 480))
  var phone = Phone(width, height)
  for is_second_try in [false, true] {
    if is_second_try {
      for step in ["Let it fall", "Try again"] { work(phone.tab, step, :tap) }
    }

    phone.expect_whole_dive()
    work(phone.tab, "Launch", :tap)
    wait(1400ms)
    phone.expect_whole_dive()
    work(phone.tab, "Pause", :tap)
    phone.expect_whole_dive()
  }

  work(phone.tab, "Resume", :tap)
  for _ in 0..2 {
    phone.turn()
    phone.expect_whole_dive()
  }
}

const miss = [".panel h2", ".panel .verdict"]
const balcony = [".panel h2", ".panel .record", ".panel #launch"]

// The wheel moves whichever of the panel and the page can scroll.
fn Phone.scroll_to_end(self) {
  @tab.scroll_by(css(".panel"), 0.0, 2000.0)
  wait(300ms)
}

test "a miss opens on its heading and its reason, however far the last one was scrolled" {
  set_time_limit(120s)
  (width, height) = each((667, 375), (844, 390), (568, 320), (360, 512))
  phone = Phone(width, height)
  for _ in 0..2 {
    fly_a_miss(phone.tab, by: :tap)
    expect heading(phone.tab) == "Missed" and phone.cut_off(miss) == []
    expect phone.tab.is_focused("Try again")
    phone.scroll_to_end()
    expect phone.cut_off([".panel .legend"]) == []
    work(phone.tab, "Try again", :tap)
  }
}

test "a balcony opens on its title and her best, and a new best on its banner" {
  set_time_limit(240s)
  (width, height) = each((844, 390), (320, 480))
  phone = Phone(width, height)
  expect heading(phone.tab) == "The sideways look" and record(phone.tab) == "Best 10.00 s"
  expect phone.cut_off(balcony) == []
  catch_by_cutting_in(phone.tab)
  wait(1s)
  expect heading(phone.tab) == "Caught!" and standing(phone.tab).starts_with("A new best")
  expect phone.cut_off([".panel h2", ".panel .standing.is-new"]) == []
  expect phone.tab.is_focused("Next lesson")
}

// The smallest of each way up, some common ones, and those on each side of a change of layout.
const sizes = [
  (320, 480), (320, 568), (360, 640), (375, 553), (412, 732), (656, 481), (657, 481), (600, 601),
  (480, 480), (830, 832),
  (480, 320), (568, 320), (601, 320), (640, 360), (740, 360), (932, 430), (1024, 600),
]

// The keys take each step, since a test's tap would scroll to its button first.
test "every screen opens with what it's for in view, at any size and however the last was scrolled" {
  set_time_limit(120s)
  (width, height) = each(sizes)
  phone = Phone(width, height)
  for key in ["r", "enter", "p", "p"] {
    phone.scroll_to_end()
    phone.tab.press(key)
    phone.expect_whole_dive()
  }

  phone.tab.press("p")
  phone.scroll_to_end()
  phone.tab.press_in("Let it fall", "enter")
  expect phone.cut_off(miss) == []
  for part in ["html", ".game > header", ".strip", ".panel", ".comparison", ".comparison *"] {
    expect not phone.tab.overflows_horizontally(css(part))
  }

  for lesson in Lesson.all {
    phone.scroll_to_end()
    go_to(phone.tab, lesson, by: :enter_key)
    phone.expect_whole_dive()
    expect phone.cut_off(balcony) == [] and phone.tab.is_focused("Launch")
  }
}

test "the notice of a failed save covers nothing that she's flown by, nor the result" {
  set_time_limit(120s)
  (width, height) = each((320, 480), (480, 320), (568, 320), (900, 500))
  phone = Phone(width, height)
  phone.tab.set_storage_full(true)
  work(phone.tab, "Launch", :tap)
  phone.expect_whole_dive()
  expect phone.cut_off([".save-notice"]) == []
  notice = phone.tab.bounding_box(css(".save-notice"))
  needed = phone.tab.bounding_boxes(css("nav, .sky, .strip, .actions"))
  expect not needed.any(box => box.overlaps(notice))

  let_fall(phone.tab, by: :tap)
  moved = phone.tab.bounding_box(css(".save-notice"))
  expect not phone.tab.bounding_boxes(css("h2, .verdict, .actions")).any(box => box.overlaps(moved))
}
