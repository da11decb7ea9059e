// Dives that are flown alike, after different scraps, have to look and sound alike for as long
// as she's guessing. sky.tests does the same for the canvas.
import test_tabs { BrowserTab, css, wait }
import ./playing { are_well_apart, find_scrap, open_game, sight }
import ./speaker { Listener, Speaker }

with test_tabs
with Speaker = Listener {}

// The attributes of the gauge and the portrait that change in a dive.
const moving_parts = [
  (".instruments", "class"),
  (".gauge .spot", "cx"),
  (".gauge .spot", "rx"),
  (".gauge rect:first-of-type", "x"),
  (".gauge rect:first-of-type", "class"),
  (".gauge rect:last-of-type", "x"),
  (".gauge rect:last-of-type", "class"),
  (".portrait", "class"),
  (".portrait .head", "transform"),
  (".portrait .scrap", "cx"),
  (".portrait .scrap", "cy"),
  (".portrait polygon:first-of-type", "class"),
  (".portrait polygon:last-of-type", "class"),
]

// All that a person can read, see outside the canvas or hear at one moment.
data Frame {
  words: List<Text>,
  drawing: List<Text?>,
  wind: (F64, F64)?,
  hum: F64?,
  notes: List<F64>,
}

fn read_frame(tab: BrowserTab) -> Frame {
  Frame {
    words: tab.texts(css("main")),
    drawing: moving_parts.map(((part, name)) => tab.attribute(css(part), name)),
    wind: Speaker.winds.last(),
    hum: Speaker.hums.last(),
    notes: Speaker.notes,
  }
}

// She flies for three seconds, and banks too little to bring a band onto the scrap.
fn fly_blind(tab: BrowserTab) -> List<Frame> {
  tab.click("3. A restless scrap, 0 feathers")
  tab.click("Launch")
  List.filled_by(30, frame => {
    if frame == 20 { tab.key_down("right") }
    if frame == 22 { tab.key_up("right") }
    wait(100ms)
    expect sight(tab).starts_with("Guessing")
    read_frame(tab)
  })
}

test "the figures, the gauge, the portrait and the sound don't give the scrap away" {
  set_time_limit(120s)
  tab = open_game()
  first = fly_blind(tab)
  expect first[0].drawing != first[29].drawing and first[0].wind != first[29].wind

  var scraps: List<F64> = [find_scrap(tab)]
  for _ in 0..2 {
    expect fly_blind(tab) == first
    scraps.push(find_scrap(tab))
  }

  expect are_well_apart(scraps)
}
