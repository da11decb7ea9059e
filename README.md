# The Falcon’s Sideways Look

A game in a web page. You teach a young city peregrine to catch the food that her parents drop. Her
sharpest sight points 40° to each side of her beak, and turning her head adds drag, so a spiral
keeps her eye on a scrap for free. After each dive you can replay it beside the ghost of a straight
attempt at the same scrap, who turns her head to watch it. There are eight set lessons, and a ninth
that builds a new city each time.

It’s written in Stet, whose pages are experimental, and it has only been tried in Chromium. The idea
comes from real falcons, but the numbers are chosen for play.

    stet run --watch    # serves it at http://127.0.0.1:8080, and needs Node 22.15 or later
    stet test           # runs the tests, of which the page's need Chromium
    stet prove          # proves the claims
    stet release        # writes the site to site/dist

## How to play

Turn on the balcony until a band of sight lights up the scrap, launch, and bank to keep it there.
Only the towers’ sunlit tops are in her way. Time slows as she closes on the marker, and all times
are given by her clock.

| | Keys | Mouse | Touch |
|-|-|-|-|
| Aim and bank | ← → or A D | Point where she should go | Drag on the sky, or hold an arrow |
| Launch | Enter or Space | Click the sky | Tap Launch |
| Turn her head | Hold Space | Hold the button | Hold the eye |

P pauses, R goes back to the balcony, and M switches the sound.

A catch earns a feather, beating the ghost earns another, and the third is for *sideways sight*,
which is having the scrap in sight with her head straight, for 60% of the dive. Feathers and the
count of catches and misses are kept in the browser.

## The rules that it keeps

**The marker updates only from what she has seen, and its uncertainty grows while she looks away.**

- Proved: on each tick of a dive, the marker moves to the scrap if she can see it. Otherwise it stays
  exactly where it was, and its spread grows. A dive gives out the scrap’s real path only once it
  has ended.
- Only tested: what she can see, which is two bands from 32° to 48° off her beak, and what’s between
  them within 55 m, unless a tower is in the way. Also that the real scrap is always inside the
  guess, and that the canvas doesn’t give it away.
- The marker starts at the drop, since she has watched her parent from the balcony. It’s tested that
  no tower blocks that view. The ghost only appears afterward, or she’d point to the scrap.

**Turning her head always adds drag.**

- Proved: every further degree to either side adds drag, and at any speed, a tick with her head
  turned leaves her slower than one with it straight. Every tick of a dive sets her speed that way,
  and the ghost’s dives are no different. A straight head stays straight until she’s told to turn it.
- Only tested: how large the drag is, which is three times at 40°, and that a spiral beats the ghost.
- A spiral isn’t the quickest way. Steering straight at the marker with her head straight, blind
  until she’s close, was quicker in every lesson and every gust that was tried. In lesson 1 it takes
  about 8.0 s, against 9.6 s for the better spiral and 12.2 s for the ghost. It earns two feathers,
  so only the third rewards the spiral.

**Each scrap ends as exactly one catch or one miss.**

- Proved: a dive has ended by the time its scrap is due at the street, and its ending never changes.
  A tick ends it as a catch exactly when she’s within reach. The logbook adds one entry for each
  drop, a catch changes only that entry, and catches and misses add up to the entries, less the one
  in the air.
- Only tested: that the page records each launch and each catch, including when you start over,
  change lesson, reload or play in two tabs. Walking out on a dive is a miss.
- A scrap is saved as a miss when it’s dropped, and corrected if it’s caught. So a second tab shows it
  as a miss while it’s still in the air.

It’s also proved that a miss earns no feathers, and that a worse flight takes none away. It’s only
tested, on samples of gusts and cities, that every lesson can be flown for three feathers. The
figures, the chart and the main things on the canvas are read back by page tests. The sound’s switch
is tested, but nobody has listened to the sound.

## Where things are

- site/src/rules has the flight, the lessons and the logbook, with all the claims. Start at dive.stet.
- site/src/picture draws on the canvas.
- The rest of site/src is the page. game.stet has its state, hands.stet its input and sky.stet its loop.

The page uses Stet’s look, icons, data table, shortcuts and tooltips. It leaves out three parts that
might have fitted. A dialog for the pause would cover the sky that you paused to study. Tabs for the
lessons would take the arrow keys, which steer. And extra/zoomable would take the pointer, which
steers too.
