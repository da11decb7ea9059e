// Dives that are flown alike, after different scraps, have to look and sound alike for as long
// as she's guessing. sky.tests does the same for the canvas.
import test_tabs { BrowserTab, css, wait }
import ./flown { catch_in, store_best }
import ./playing { are_well_apart, column, find_scrap, lead, let_fall, number_in, open_game, sight }
import ./speaker { Listener, Speaker }

with test_tabs
with Speaker = Listener {}

// The attributes of the gauge and the portrait that change in a dive.
const moving_parts = [
  (".instruments", "class"),
  (".to-go", "class"),
  (".gauge .spot", "cx"),
  (".gauge .spot", "rx"),
  (".gauge rect:first-of-type", "x"),
  (".gauge rect:first-of-type", "class"),
  (".gauge rect:last-of-type", "x"),
  (".gauge rect:last-of-type", "class"),
  (".portrait", "class"),
  (".portrait .head", "transform"),
  (".portrait .scrap", "cx"),
  (".portrait .scrap", "cy"),
  (".portrait polygon:first-of-type", "class"),
  (".portrait polygon:last-of-type", "class"),
]

// All that a person can read, see outside the canvas or hear at one moment.
data Frame {
  lead: Text?,
  // All the rest.
  words: List<Text>,
  drawing: List<Text?>,
  wind: (F64, F64)?,
  hum: F64?,
  notes: List<F64>,
}

fn read_frame(tab: BrowserTab) -> Frame {
  Frame {
    lead: lead(tab),
    words: tab.texts(css("main > :not(.sky), .sky > :not(.lead)")),
    drawing: moving_parts.map(((part, name)) => tab.attribute(css(part), name)),
    wind: Speaker.winds.last(),
    hum: Speaker.hums.last(),
    notes: Speaker.notes,
  }
}

// She flies for three seconds, and banks too little to bring a band onto the scrap.
fn fly_blind(tab: BrowserTab) -> List<Frame> {
  tab.click("3. A restless scrap, 0 feathers")
  tab.click("Launch")
  List.filled_by(30, frame => {
    if frame == 20 { tab.key_down("right") }
    if frame == 22 { tab.key_up("right") }
    wait(100ms)
    expect sight(tab).starts_with("Guessing")
    read_frame(tab)
  })
}

test "the figures, the gauge, the portrait and the sound don't give the scrap away" {
  set_time_limit(180s)
  (tab, has_rival) = (open_game(), each(false, true))
  if has_rival { store_best(tab, :restless_scrap, catch_in(440)) }
  first = fly_blind(tab)
  expect first.all(frame => (frame.lead is not none) == has_rival)
  expect first[0].drawing != first[29].drawing and first[0].wind != first[29].wind

  var scraps: List<F64> = [find_scrap(tab)]
  for _ in 0..2 {
    expect fly_blind(tab) == first
    scraps.push(find_scrap(tab))
  }

  expect are_well_apart(scraps)
}

// The rival flies straight at the drop too, so the two start out on top of each other.
test "a rival adds her lead, and changes nothing in the other figures, the gauge, the portrait or the sound" {
  set_time_limit(120s)
  tab = open_game()
  alone = fly_blind(tab)
  store_best(tab, :restless_scrap, catch_in(500))
  expect fly_blind(tab).map(frame => Frame { ..frame, lead: none }) == alone
}

// She launches straight and is left alone until she's 100 m from the marker, which is well into the
// slow motion. It's none if the scrap drifts into her sight before that.
fn close_in_blind(tab: BrowserTab) -> List<Frame>? {
  tab.click("3. A restless scrap, 0 feathers")
  tab.click("Launch")
  Speaker.notes.clear()
  var frames = List<Frame>()
  for _ in 0..67 {
    wait(100ms)
    if not sight(tab).starts_with("Guessing") { return none }
    frames.push(read_frame(tab))
  }

  frames
}

// Gives up, and returns how close she had come to the real scrap, in meters.
fn closest_pass(tab: BrowserTab) -> F64 {
  let_fall(tab)
  number_in(tab.texts(css(".verdict"))[0].cut_text("closest pass was ").1 else "")
}

test "the slow motion doesn't give the scrap away" {
  set_time_limit(240s)
  tab = open_game()
  store_best(tab, :restless_scrap, catch_in(440))
  var flights = List<List<Frame>>(), passes = List<F64>()
  while flights.size < 3 {
    frames = close_in_blind(tab) else continue
    pass = closest_pass(tab)
    if passes.any(earlier => (earlier - pass).abs() < 10.0) { continue }
    flights.push(frames)
    passes.push(pass)
  }

  expect flights[1] == flights[0] and flights[2] == flights[0]

  // Her clock did slow, or she would have flown for 6.70 s. The marker is 520 m from the balcony.
  expect number_in(column(tab, 2)[1]) < 6.7 and number_in(column(tab, 2)[2]) >= 420.0
}
