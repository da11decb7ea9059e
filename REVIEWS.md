# Reviews

## 2027-01-09, at b7aedfd

Three bugs were seen, all in the layout. None was found in the flight, the marker, the figures or the
counts.

**Tried,** in Chromium:

- Touch screens of a dozen sizes, from the opening screen through a dive to the next one.
- Double presses, a mouse button let go off the sky, Caps Lock, a Russian keyboard, a hidden tab, two
  tabs, full storage and a killed browser.
- Four catches flown on the page, checked tick by tick by a separate program against the rules on
  drag, the marker and the 5 seconds. They kept them all.
- On the rules alone, 3,000 scraps in each set lesson and 20,000 open-sky cities. Each could be flown
  for three feathers. Steering at the marker with her head straight was always a miss, and the scrap
  never left the guess on those flights.

### Bugs

**1. On a short phone screen, the dive is flown with the sky scrolled out of view.**

- Input: on a touch screen of 568 by 320, or of 360 by 512, open the page, and tap “Step onto the
  balcony” and then Launch. The first is a small phone held sideways. The second is about what a
  browser’s bars leave of a phone of 360 by 640.
- Right: the sky, the touch buttons, the lead and the figures are in view. TICKET.md asks for “a phone
  360 pixels wide and one held sideways”, and nobody can steer a dive that they can’t see.
- Seen: the page scrolls itself down as it opens, and stays there on the balcony, in the dive, in the
  replay and in the next dive. At 568 by 320, none of the sky shows, nor the touch buttons or the lead.
  At 360 by 512, only the lowest 61 of its 256 pixels do, without the falcon, the marker or the lead.
  Scrolling back by hand mends it at 360 by 512. At 568 by 320 it can’t, since the whole sky never
  fits on the screen with Launch or with To go. The dive is in view at 360 by 640, 375 by 553 and
  640 by 360.

**2. On a phone held sideways, the result of a dive is often scrolled out of view.**

- Input: on a touch screen of 667 by 375 or 844 by 390, open the page and tap “Step onto the balcony”,
  Launch, Pause and “Let it fall”. Or, with a best of about 10 s in lesson 1, open the page, tap
  lesson 1, and beat it with the curve.
- Right: the comparison opens on “Missed” and the reason, or on “Caught!” and “A new best, by 1.14 s!”.
  README.md says that a miss says how long she watched, and that a new best gets a banner. It also
  says that the balcony shows the best’s time.
- Seen: the panel opens at the “Try again” button. The heading, the reason for the miss and the banner
  are all above its top edge, and show only if you think to scroll up. On the balcony before that, the
  lesson’s title and “Best … s” are hidden in the same way. It doesn’t happen on every dive: a first
  catch’s result was in view after one visit, and hidden after another.

**3. The button on the notice of a failed save can hardly be read.**

- Input: fill the site’s local storage, and launch.
- Right: “Dismiss” can be read. It matters, since at 360 by 640 the notice covers Pause, and at 900 by
  500 it covers the five figures.
- Seen: it’s near-black on navy, rgb(18, 20, 22) on rgb(42, 48, 90).

### For the owner to decide

README.md names each of these gaps, and each could hurt a player.

- **While she’s guessing, To go and the lead aren’t measured to the scrap,** as TICKET.md asks, but to
  the marker. On the rules, steering at the marker with her head straight, To go was under 5 m with the
  scrap as far as 73 m away in lesson 3, and 109 m in the open sky. True distances would break
  SPEC.md’s rule on the marker, so this looks like the right choice.
- **One failed save can cost a tab all its later feathers.** With storage full, catch in lesson 1. Make
  room, and launch in a second tab. Back in the first, dismiss the notice and catch in lesson 2. It
  shows “2 caught”, with no new notice. After a reload there’s “0 caught · 1 missed” and no feather,
  though lesson 2’s best was kept.
- **A best that couldn’t be saved isn’t saved with the logbook once there’s room.** With storage full,
  catch in lesson 1. Make room, fly a miss, and reload. The catch and its feathers are there, but the
  balcony says “No best yet”.
- **A killed browser can turn a catch into a miss.** Killed 2 s after a first catch, it came back with
  “0 caught · 1 missed” and “No best yet”, and no notice. In the open sky, that would end her run.

## 2027-01-09, at 109ea68

This second review looked where the first didn’t. Three more bugs were seen: two in the handling of
input, and one in high contrast. None was found in the flight, the figures, the counts or the bests.
The first review’s three still stand, since no code has changed.

**Tried,** on the released site in headless Chromium, with touch, pen and high contrast emulated:

- Back and Forward, two fingers at once, a pen, two mouse buttons, a held Enter, and turning a phone
  during a dive.
- The replay’s button and slider, the keys while the slider or the table has the focus, and giving up
  before the first tick.
- Storage that’s blocked, a logbook of 50,000 scraps, a logbook cut short and then put back, a best cut
  short or copied to another lesson, and two tabs whose open-sky catches end out of order.
- Twenty window sizes from 320 to 3440 pixels wide, including tablets. None scrolled sideways.
- About 10,000 random keys, touches, clicks and resizes over 300 dives, with frames from 4 to 900 ms
  apart. The count matched the logbook after each, and the page had no error.
- On the rules alone, the ghost after 1,500 scraps in each lesson. She never met a tower or arrived too
  soon, and she always ran out of time in lesson 7.

### Bugs

**1. After Back and then Forward, the dive isn’t paused, and a key that was down is stuck.**

- Input: come to the game from another page, and launch in lesson 1. Hold ←, and go Back, as with the
  mouse’s side button. Let go of the key, wait a few seconds, and go Forward.
- Right: the dive is paused with no key held, as it is after a visit to another tab. README.md says “A
  tab pauses when it’s left”. Or it has ended as a miss, as it does on a reload.
- Seen: the dive runs on at once, with no pause, whether or not a key was down. She banks hard left
  with nothing held, and meets a tower within 3 s. On the next balcony she swings to 80° left by
  herself, and → can’t turn her back, until ← has been pressed again. Space sticks in the same way,
  and keeps her head turned.

**2. While one finger is steering, a tap on Pause, Launch, Resume or Rival does nothing.**

- Input: on a touch screen of 360 by 640 or 667 by 375, launch, and keep one thumb on the sky or on an
  arrow. Tap Pause with the other. Or aim with a finger on the sky, keep it there, and tap Launch.
- Right: the dive pauses, or she launches. The game is played with two thumbs, which can bank and turn
  her head at once, and README.md says “Tap Launch”. A phone has no other control that pauses.
- Seen: the tap is ignored, and the dive flies on. The same goes for Resume while an arrow is held,
  and for Rival while the eye is. Launch and Pause work once every other finger has been lifted.

**3. In high contrast, the top bar shows no feathers but the current lesson’s.**

- Input: with forced colors on, as in Windows’ contrast themes, earn three feathers in lesson 1, and
  go on to lesson 2.
- Right: lesson 1’s button shows its three feathers. Nothing else on the screen shows them.
- Seen: they’re white on white, so it looks just like a lesson that she has never flown.

### For the owner to decide

- **A pen is taken for a mouse.** A touch screen says “Drag on the sky … to aim and bank”. A pen that
  doesn’t hover launches her, unaimed, as soon as it touches the sky, which puts a scrap at stake. Each
  later stroke also turns her head, at triple the drag. README.md doesn’t mention pens.
- **A replay that’s paused after her own flight has ended can’t be played on.** Let a scrap fall at 2 s,
  replay it, and pause at 5 s to study the ghost. The button then starts again from 0 s. A comment in
  playback.stet says that this is meant.
- **The replay’s chart, which is also its slider, is tiny on a phone.** It’s 116 pixels wide at 667 by
  375, and 121 at 360 by 640, for 12 s or more of flight. TICKET.md calls 120 too small for the gauge,
  but leaves the replay as it is.
