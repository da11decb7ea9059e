# Reviews

## 2027-01-09, at b7aedfd

Three bugs were seen, all in the layout. None was found in the flight, the marker, the figures or the
counts.

**Tried,** in Chromium:

- Touch screens of a dozen sizes, from the opening screen through a dive to the next one.
- Double presses, a mouse button let go off the sky, Caps Lock, a Russian keyboard, a hidden tab, two
  tabs, full storage and a killed browser.
- Four catches flown on the page, checked tick by tick by a separate program against the rules on
  drag, the marker and the 5 seconds. They kept them all.
- On the rules alone, 3,000 scraps in each set lesson and 20,000 open-sky cities. Each could be flown
  for three feathers. Steering at the marker with her head straight was always a miss, and the scrap
  never left the guess on those flights.

### Bugs

**1. On a short phone screen, the dive is flown with the sky scrolled out of view.**

- Input: on a touch screen of 568 by 320, or of 360 by 512, open the page, and tap “Step onto the
  balcony” and then Launch. The first is a small phone held sideways. The second is about what a
  browser’s bars leave of a phone of 360 by 640.
- Right: the sky, the touch buttons, the lead and the figures are in view. TICKET.md asks for “a phone
  360 pixels wide and one held sideways”, and nobody can steer a dive that they can’t see.
- Seen: the page scrolls itself down as it opens, and stays there on the balcony, in the dive, in the
  replay and in the next dive. At 568 by 320, none of the sky shows, nor the touch buttons or the lead.
  At 360 by 512, only the lowest 61 of its 256 pixels do, without the falcon, the marker or the lead.
  Scrolling back by hand mends it at 360 by 512. At 568 by 320 it can’t, since the whole sky never
  fits on the screen with Launch or with To go. The dive is in view at 360 by 640, 375 by 553 and
  640 by 360.

**2. On a phone held sideways, the result of a dive is often scrolled out of view.**

- Input: on a touch screen of 667 by 375 or 844 by 390, open the page and tap “Step onto the balcony”,
  Launch, Pause and “Let it fall”. Or, with a best of about 10 s in lesson 1, open the page, tap
  lesson 1, and beat it with the curve.
- Right: the comparison opens on “Missed” and the reason, or on “Caught!” and “A new best, by 1.14 s!”.
  README.md says that a miss says how long she watched, and that a new best gets a banner. It also
  says that the balcony shows the best’s time.
- Seen: the panel opens at the “Try again” button. The heading, the reason for the miss and the banner
  are all above its top edge, and show only if you think to scroll up. On the balcony before that, the
  lesson’s title and “Best … s” are hidden in the same way. It doesn’t happen on every dive: a first
  catch’s result was in view after one visit, and hidden after another.

**3. The button on the notice of a failed save can hardly be read.**

- Input: fill the site’s local storage, and launch.
- Right: “Dismiss” can be read. It matters, since at 360 by 640 the notice covers Pause, and at 900 by
  500 it covers the five figures.
- Seen: it’s near-black on navy, rgb(18, 20, 22) on rgb(42, 48, 90).

### For the owner to decide

README.md names each of these gaps, and each could hurt a player.

- **While she’s guessing, To go and the lead aren’t measured to the scrap,** as TICKET.md asks, but to
  the marker. On the rules, steering at the marker with her head straight, To go was under 5 m with the
  scrap as far as 73 m away in lesson 3, and 109 m in the open sky. True distances would break
  SPEC.md’s rule on the marker, so this looks like the right choice.
- **One failed save can cost a tab all its later feathers.** With storage full, catch in lesson 1. Make
  room, and launch in a second tab. Back in the first, dismiss the notice and catch in lesson 2. It
  shows “2 caught”, with no new notice. After a reload there’s “0 caught · 1 missed” and no feather,
  though lesson 2’s best was kept.
- **A best that couldn’t be saved isn’t saved with the logbook once there’s room.** With storage full,
  catch in lesson 1. Make room, fly a miss, and reload. The catch and its feathers are there, but the
  balcony says “No best yet”.
- **A killed browser can turn a catch into a miss.** Killed 2 s after a first catch, it came back with
  “0 caught · 1 missed” and “No best yet”, and no notice. In the open sky, that would end her run.
