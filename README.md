# The Falcon’s Sideways Look

A game in a web page. You teach a young city peregrine to catch the food that her parents drop. Her
sharpest sight points 40° to each side of her beak, and turning her head adds drag, so a spiral
keeps her eye on a scrap for free. After each dive you can replay it beside the ghost of a straight
attempt at the same scrap, who turns her head to watch it. There are eight set lessons, and a ninth
that builds a new city each time. In the set lessons, she also races her own best flight.

It’s written in Stet, whose pages are experimental, and it has only been tried in Chromium. The idea
comes from real falcons, but the numbers are chosen for play.

    stet run --watch    # serves it at http://127.0.0.1:8080, and needs Node 22.15 or later
    stet test           # runs the tests, of which the page's need Chromium
    stet prove          # proves the claims
    stet release        # writes the site to site/dist

## How to play

Turn on the balcony until a band of sight lights up the scrap, launch, and bank to keep it there.
Only the towers’ sunlit tops are in her way, and in lessons 1 to 8 the balcony shows them all. Time
slows as she closes on the marker, and all times are given by her clock.

She can snatch a scrap only once she has *sized it up*, by having it in sight for 5 seconds in all.
Until then she flies past it, and may come round again. Once she’s ready she may cut straight in.
The time watched is shown under the sky, rounded down to a tenth of a second, and by a ring at the
marker that has an arc for each second. When she’s ready the ring closes, and both say “Ready”.
If she misses a scrap that she reached too soon, the comparison says how long she had watched it
when that first happened. If the scrap reaches the street, or you let it fall, and she was never
ready nor within reach, it says how long she watched it in all, and that turning her head helps. Its
“Ready at” row gives the time when each bird had sized the scrap up.

| | Keys | Mouse | Touch |
|-|-|-|-|
| Aim and bank | ← → or A D | Point where she should go | Drag on the sky, or hold an arrow |
| Launch | Enter or Space, on Launch | Click the sky | Tap Launch |
| Turn her head | Hold Space | Hold the button | Hold the eye |
| Hide or show the rival | B | Click Rival | Tap Rival |

Once a lesson has begun, P pauses, R goes back to the balcony, and M switches the sound. A key that’s
held during a pause takes effect when it ends. An arrow takes over from a pointer that’s resting on
the sky, until that moves again. Space does nothing for half a second after a dive ends in flight, so
that a late look can’t skip the comparison.

A tap works any button once, whatever other fingers are holding, and they carry on as they were. A
touch that slides off a button, turns into a scroll or a pinch, or is interrupted, isn’t a tap.

However you leave the page, the dive pauses and everything that was held is let go. If the browser
loads the page afresh when you return, the scrap is one miss.

In the replay, a scrap that she missed drifts on for the ghost. One that she caught stays with her,
and the ghost follows the dotted line of where it would have gone.

A catch earns a feather, beating the ghost earns another, and the third is for *sideways sight*,
which is having the scrap in sight with her head straight, for 60% of the dive. Feathers and the
count of catches and misses are kept in the browser.

### On a phone

Upright from 320 by 480, and sideways from 480 by 320, the balcony and the dive need no scrolling. They
show the whole sky, at least 150 pixels tall, with the touch buttons, the lead, a gauge at least 200
wide, the five figures, and Launch, Pause or Resume. A balcony also shows its title and her best’s time.

However far you had scrolled, the page goes back to the top at each balcony, launch, pause and resume.
A result opens on its heading, with the reason for a miss or what a catch did to her best. Upright,
that may scroll the top bar away. A smaller screen, or enlarged text, may need scrolling by hand.

All this is only tested, at about twenty sizes, and so are taps and leaving the page. Touch was
emulated, and no real phone has been tried.

### Racing her best

Each of lessons 1 to 8 keeps her *best*, which is the whole flight of her quickest catch there,
whatever its feathers. A tie keeps the earlier one, and a miss never counts. Bests are kept in the
browser, and tabs share them. The balcony shows the best’s time and its path.

In a dive, the best that stood at launch flies beside her as the *rival*, exactly as on that day and
by her clock, and stops where she made her catch. Nothing touches the rival, and the camera ignores
her. She’s a hollow outline tagged BEST, on a dashed path. Hiding her is remembered, and holds on the
balcony and in a dive. The replay always has the best, and frames it with the other two flights.

A dive is judged against the best as it stands when the dive ends, even if another tab has just set
it. That’s the flight in the comparison’s Best column, the replay and the chart. A catch says whether
it’s her first best, a new best, level or slower, and by how much. A new best gets a banner, fireworks
and a fanfare.

A damaged best costs only that best. The opening screen says which was lost, until she makes another
catch in that lesson.

The open sky has no best, and keeps a *run* instead: her catches in a row there, in order of launch,
and her longest run. Any miss there ends the run, including walking out or reloading in a dive. Other
lessons leave it alone, and catches from before runs were kept don’t count.

### How far to go, and who’s ahead

*To go* is the straight distance from her to the marker, to the nearest meter. It’s with the other
figures under the sky, on the balcony and all through a dive.

Her *lead* is how much nearer to that same marker she is than the rival, at the same moment of her
clock. The difference is taken first, and then rounded to the nearest meter, with a half going up
whoever leads. It reads “23 m ahead”, “23 m behind” or “Level”, and from the moment of the rival’s
catch, “Rival finished”. It’s at the top of the sky, only in a dive that has a rival, and hides and
shows with her. It compares straight distances, so it doesn’t say who will make the quicker catch.

On the balcony, and whenever she has the scrap in sight, the marker is the scrap itself. **While she’s
guessing, both figures are measured to where she last saw it,** since the true distances would tell
you what she hasn’t seen. They’re in italics then, and may jump when she finds it again.

## The rules that it keeps

A dive moves in *ticks*, of which there are 50 to a second of her clock. The *logbook* is the saved
record of her catches, misses and feathers.

*Proved* means true of every dive, and *only tested* means tried on samples. *Checked by the compiler*
means that it rejects code that breaks the rule. Three gaps apply to all the rules below:

- No proof says what the page draws, prints or plays. That’s only tested.
- The geometry is only tested: distances, angles, touching a tower, and what she can see. She sees two
  bands from 32° to 48° off her beak, and what’s between them within 55 m, unless a tower is in the way.
- No proof covers saving, so the browser can still lose a catch, a feather, a best or a run. See
  [What the browser can lose](#what-the-browser-can-lose).

**The marker updates only from what she has seen, and its uncertainty grows while she looks away.**

- Proved: on each tick of any dive, the marker moves to the scrap if she can see it. Otherwise it
  stays exactly where it was, and spreads at the wind’s speed. Until the scrap is seen or caught,
  where it has gone makes no difference to the marker, to her flight or to where her head turns.
- Proved: the pace of the slow motion depends only on her and the marker. That the page runs at that
  pace is only tested.
- Proved: a dive gives out the scrap’s real path only once it has ended.
- Checked by the compiler: nothing that draws or sounds a dive can play a copy of it to its end, to
  learn where the scrap is. That doesn’t stop game.stet, which knows the gusts, from giving it away,
  nor a later change that makes the scrap a public field of `Dive`.
- Only tested: that the figures, her lead, the gauge, the portrait, the sound and the picture of the
  guess are the same for three different scraps, while she flies blind in lesson 3. All but the
  picture are compared on into the slow motion, until she’s 100 m from the marker. Also that lesson
  1’s guide leads to the guess, that every scrap has new gusts, and that the open sky has a new city.
- Only tested: that the real scrap is inside the guess in every lesson, and never outruns any wind.
- The marker starts at the drop whichever way she faces, since she has watched her parent from the
  balcony. It’s tested that no tower blocks that view. The ghost only appears afterward, or she’d
  point to the scrap.
- The open sky’s city is built knowing the gusts, which is what makes it flyable. Its towers leave
  room round the scrap’s path, so they hint at where it won’t go.

**Turning her head always adds drag.**

- Proved: every further degree to either side adds drag, and at any speed, a tick with her head
  turned leaves her slower than one with it straight. Every tick of a dive sets her speed that way,
  and moves her just that fast along her heading. Her sight turns only with her heading and her head,
  so she can’t look aside for free. The same goes for the ghost. A straight head stays straight until
  she’s told to turn it.
- Only tested: that her head turns when she’s told, that 40° triples the drag, and that a spiral beats
  the ghost.

**No scrap is caught, by her or the ghost, with less than 5 seconds in sight.**

- Proved: by the tick of any catch, she has seen the scrap for at least 250 ticks, which is 5 seconds.
  Each dive’s count starts from nothing. It goes up on each tick when she can see the scrap, whichever
  way her head is turned, and otherwise stays as it was.
- Only tested: that a pause adds nothing, the time and the ring that the page shows, and finding the
  tick when she first reached a scrap too soon.
- Only tested, on samples of gusts: that steering at the marker with her head straight is a miss in
  every lesson. In lesson 1, a spiral until she’s ready and then a straight line takes about 8.8 s,
  and the whole spiral 9.6 s. Flying straight with her head turned until she’s ready takes about
  10 s, and the ghost 12.2 s.

**Each scrap ends as exactly one catch or one miss.**

- Proved: a dive has ended by the time its scrap is due at the street, and its ending never changes.
  It’s a catch exactly when she’s within reach and has sized the scrap up. Unless you give up, it’s a
  miss only at a tower or the street.
- Proved: each scrap that the logbook is told of has one entry of its own, and a catch changes only
  that entry. If the entry was lost during the dive, the ending puts it back. The logbook adds an entry
  or a catch in no other way, and never removes one. Catches and misses add up to the entries, less
  the one in the air.
- Proved: when a tab’s unsaved scraps are entered in a logbook, whichever of them it has already, each
  ends up with one entry, and with its catch and its feathers. Nothing else is added or taken away.
- Checked by the compiler: only a launch records a drop, and only the end of a dive records an ending.
  Nothing else writes to storage, apart from her bests and the switches for the sound and the rival.
- Only tested: that the page tells the logbook of each launch and ending, and tells scraps apart, which
  it does by random ids. That includes when you start over, change lesson, reload, play in two tabs or
  clear storage during a dive. Also that a tab keeps what it couldn’t save, and enters that in the
  newest saved logbook. Walking out on a dive is a miss.
- A scrap is saved as a miss when it’s dropped, and corrected if it’s caught. So a second tab shows a
  scrap in the air as a miss, since it can’t tell it from one whose tab was closed.

**Feathers are earned by a catch, and never lost.**

- Proved: a miss earns none, and a catch at least one. After a dive, its lesson has the better of its
  old and new counts, and every other lesson is as it was. The logbook gives a feather in no other way,
  and never takes one away.
- Only tested: who earns the second and third feathers, that the page names the lesson that was
  flown, and that feathers survive being saved. Also, on samples of gusts and cities, that every
  lesson can be flown for three.

**A best is a catch that she really flew in that lesson, and only a quicker catch there replaces it.**

- Proved: a best is always a catch, and the open sky has none. A flight becomes the best, whole, exactly
  when it’s her first catch there or a quicker one. A slower or level flight never takes its place. A
  flight is compared with the best that stood before it. A saved best is only read as its own lesson’s.
- Proved: whether a catch is a first best, a new best, level or slower, and by how many ticks, given
  the best that it’s compared with. The words and the seconds are only tested.
- Checked by the compiler: only the end of a dive can set a best.
- Only tested: that the page hands over her own flight and its lesson, and judges it against the
  newest saved best. Also that a best reads back exactly as it was flown.

**The rival tells nothing about today’s scrap, and changes nothing in the dive.**

- She’s a recording, which is only drawn and measured. A `Dive` doesn’t hold her, so the proofs above
  are the same with or without her, and she adds no catch or miss.
- Only tested: that she keeps the fledgling’s clock, and that the camera ignores her. Also that three
  seconds of blind flight read and sound the same with her as without, apart from the lead, and that
  with her the picture of the guess is still the same for three different scraps.

**To go and her lead tell nothing that the marker doesn’t, and change nothing in a dive.**

- Proved: To go is her distance to the marker, rounded. The lead is the rival’s distance to that same
  marker on the same tick, less hers, and then rounded. She’s only ahead if she’s nearer to the
  marker, and only behind if she’s farther from it. The rival has finished exactly from the last tick
  of her flight.
- Neither is a distance to the real scrap while she’s guessing, when that may be far from the marker.
- Checked by the compiler: both are worked out by views and live values, which can’t change a dive.
- Only tested: the words, and when each figure shows. Also that the page uses her own marker and clock,
  and the rival who stood at launch, whatever another tab has set since.
- Only tested, at 360 by 640 and 667 by 375: that both are in view, clear of the touch buttons and
  without moving the other figures, and that the gauge is at least 200 pixels wide. For other sizes,
  see [On a phone](#on-a-phone).

**Her longest run never shrinks.**

- Proved: the logbook never shortens it. The logbook lists the open sky’s scraps, and no others, and
  sorts them by the launch times that it’s given. Given a list of catches and misses, the run is the catches since the last miss, and
  the longest is the most in a row.
- Only tested: that the run is counted from the open sky’s list, so that other lessons leave it alone.
  Also that the page names the lesson and the time at each launch, and shows both figures.
- A scrap that’s saved late takes its place by its launch. If it’s a miss in the middle of a run that
  has been saved, it cuts that run short, and the longest stands. While two tabs both can’t save, each
  may show a run that the other’s miss has ended, and that one isn’t kept.
- Runs are counted from the logbook, and are lost with it. A scrap that’s in the air in another tab
  shows as the end of the run, until it’s caught.

The figures, the chart and the main things on the canvas are read back by page tests. During those,
two `tested claim`s check that a dive has the city and the gusts that were chosen on the balcony. A
test hears what the speaker is asked to play, but nobody has listened to the sound. None of these
rules is left to a check at run time, except that a saved logbook or best is checked as it’s read.

### What the browser can lose

The logbook and her bests are in the browser’s local storage, and are only as safe as that.

- A browser that’s killed can lose the last minute, which may turn a catch into a miss.
- If two tabs save within a few milliseconds, one ending can be lost, or the slower best may stay. A
  tab pauses when it’s left, so that’s unlikely.
- A tab says so each time that it can’t save a launch, an ending, a new best or a switch, even if the last
  notice was dismissed. The notice goes once what it’s about has been saved.
- Once there’s room, the catches, misses, feathers and bests that a tab couldn’t save are saved by the
  end of its next dive, along with what other tabs have saved. Until then they stand only in that tab,
  and are lost if it’s closed or reloaded. Meanwhile it only sees others’ saves as it tries to save.
- Only tested: if the logbook can’t be read as the page opens, a new one begins, and the opening
  screen says so. The unreadable one is set aside at the first launch.
- Each best is saved by itself, with a checksum, which finds damage but not a forgery. All eight take
  under two million characters, of the five million that a site may store.

## Where things are

- site/src/rules has the flight, the lessons, the logbook, her bests and her lead, with all the proofs
  but the slow motion’s, which is in game.stet. Start at dive.stet.
- site/src/picture draws on the canvas.
- The rest of site/src is the page. game.stet has its state, hands.stet its input and sky.stet its loop.
  taps.stet lets a second finger press a button. progress.stet saves the logbook, bests.stet her
  bests, and saving.stet has the notice of a failed save.
- app.stet and package.stet say which code may touch a dive, the logbook or a best.

The page uses Stet’s look, icons, data table, shortcuts and tooltips. It leaves out four parts that
might have fitted. A dialog for the pause would cover the sky that you paused to study. Tabs for the
lessons would take the arrow keys, which steer. And extra/zoomable would take the pointer, which
steers too. A plain toast can’t be taken back once a failed save has been made good, so the page draws
that notice itself. Stet’s own comes only once for a run of failures.
