# The Falcon’s Sideways Look

This is a game in a web page, in which you teach a young city peregrine to catch the food that her
parents drop. Her sharpest sight points 40° to each side of her beak, and turning her head adds drag.
So the quickest way to a scrap is a curve that keeps her eye on it for free. There are eight set
lessons, and a ninth, the open sky, that builds a new city each time. The idea comes from real
falcons, but the numbers are chosen for play.

## Make a first catch

You need Stet, Node 22.15 or later, and a browser. Stet’s pages are experimental, and this one has
only been tried in Chromium. Run this in the project’s folder, and open http://127.0.0.1:8080.

    stet run --watch

1. Click **Step onto the balcony**. She faces the red scrap, so leave her as she is.
2. Click **Launch**, and then hold Space. She turns her head, and a band of sight finds the scrap.
3. Watch the spot on the gauge under the sky. If it slips right or left of the middle, press → or ←
   until it’s back.
4. After about five seconds the page says “Ready”. Let go of Space, and keep the spot in the middle.

About ten seconds after the launch, the page says “Caught!” and “Her first best.”, and the top bar
says “1 caught · 0 missed”. Now press R, and beat that time without Space. Hold → until the page says
“Lined up”, launch, and tap ← to keep the spot in the lit band. Once she’s ready, cut straight in.

## How to play

| | Keys | Mouse | Touch |
|-|-|-|-|
| Aim and bank | ← → or A D | Point where she should go | Drag on the sky, or hold an arrow |
| Launch | Enter or Space, on Launch | Click the sky | Tap Launch |
| Turn her head | Hold Space | Hold the button | Hold the eye |
| Hide or show the rival | B | Click Rival | Tap Rival |

Once a lesson has begun, P pauses, R goes back to the balcony, and M switches the sound. A key that’s
held during a pause takes effect when it ends. An arrow takes over from a pointer that’s resting on
the sky, until that moves again. Space does nothing for half a second after a dive ends in flight, so
that a late look can’t skip the result. However you leave the page, the dive pauses and everything
that was held is let go.

### The dive

She sees two bands, from 32° to 48° off her beak, and what’s between them within 55 m, unless a tower
is in the way. Turning her head always adds drag, and 40° triples it. Only the towers’ sunlit tops
can stop her, and in the set lessons the balcony shows them all. Every scrap has new gusts.

The *marker* is where she believes the scrap is. It starts at the drop, which she has watched from
the balcony, and follows the scrap while she can see it. Otherwise it stays put, and spreads into a
guess. Time slows as she closes on it. All times are by her clock, which has 50 *ticks* to a second
and stops in a pause.

She can snatch a scrap only once she’s *ready*, which takes 5 seconds in sight in all. Until then she
flies past it, and may come round again. The time watched is shown under the sky, rounded down to a
tenth of a second, and by a ring at the marker with an arc for each second. Both then say “Ready”.

*To go* is the straight distance from her to the marker, to the nearest meter, on the balcony and in
a dive. While she’s guessing, it’s in italics, and may jump when she finds the scrap again. The true
distance would tell you what she hasn’t seen.

### The result

Each scrap ends as exactly one catch or one miss. She misses if she meets a tower, if the scrap
reaches the street, or if you walk out on the dive or reload the page. If she reached the scrap too
soon, the result says how long she had watched it when that first happened. If she was never ready
nor within reach, and met no tower, it says how long she watched in all, and that turning her head
helps.

The result compares her with the *ghost*, who flies straight at the same scrap with her head turned.
Its “Ready at” row says when each bird was ready. In the replay, a scrap that she missed drifts on for
the ghost. One that she caught stays with her, and the ghost follows its dotted line.

A catch earns a feather, and beating the ghost earns another. The third is for having the scrap in
sight with her head straight for 60% of the dive. A lesson keeps the most that one dive has earned.

### Her best, and the rival

Each set lesson keeps her *best*, which is the whole flight of her quickest catch there, whatever its
feathers. A tie keeps the earlier one. The balcony shows its time and its path. A catch is judged
against the best as it stands when the dive ends, even if another tab has just set it, and that’s the
flight in the result’s table, chart and replay. The result says whether it’s her first best, a new
best, level or slower, and by how much. A new best gets a banner, fireworks and a fanfare.

In a dive, the best that stood at launch flies beside her as the *rival*, a hollow bird tagged BEST on
a dashed path. The rival flies exactly as on that day, by her clock, and stops where she made her
catch. Nothing touches the rival, and the camera ignores her. Hiding her holds on the balcony and in
a dive, but the replay always shows and frames all three flights.

Her *lead*, at the top of the sky, is how much nearer to the marker she is than the rival on the same
tick. The difference is rounded to the nearest meter, with a half going up whoever leads. It reads
“23 m ahead”, “23 m behind” or “Level”, and from the rival’s catch, “Rival finished”. It shows only
with the rival, and is in italics while she’s guessing. It doesn’t say who will catch sooner.

The open sky has no best, and keeps a *run* instead, which is her catches in a row there, in order of
launch. Any miss there ends it, and other lessons leave it alone. Her longest run never shrinks.
Catches from before runs were kept don’t count.

### On a phone

Upright from 320 by 480, and sideways from 480 by 320, the balcony and the dive need no scrolling.
They show the whole sky, at least 150 pixels tall, with the touch buttons, the lead, a gauge at least
200 wide, the five figures, and Launch, Pause or Resume. A balcony also shows its title and her best’s
time.

The page goes back to the top at each balcony, launch, pause and resume. A result opens on its
heading, with the reason for a miss or what a catch did to her best, which upright may scroll the top
bar away. A smaller screen, or enlarged text, may need scrolling by hand.

A tap works any button once, whatever other fingers are holding, and they carry on as they were. A
touch that slides off a button, turns into a scroll or a pinch, or is interrupted, isn’t a tap.

### What’s saved

The browser’s local storage keeps the two switches, for the sound and the rival, each of her bests,
and the *logbook* of catches, misses, feathers and runs. Every tab shares them. A scrap is saved as a
miss at its launch, and corrected if it’s caught. So until then, other tabs count it as a miss, in
the run too.

Each time that a tab can’t save a launch, an ending, a new best or a switch, it shows a notice, even
if the last was dismissed. That goes once all that it’s about has been saved. When there’s room, the
tab adds its unsaved scraps and bests to what other tabs have saved, by the end of its next dive. A
scrap that’s saved late takes its place in the run by its launch, so a late miss may cut a run short.

If the logbook can’t be read as the page opens, a new one begins, the opening screen says so, and the
old one is set aside at the first launch. A damaged best costs only that best, and the opening screen
names it until she makes another catch in that lesson. A best’s checksum finds damage, but not a
forgery. All eight take under two million of the five million characters that a site may store.

## Known limits

- What a tab couldn’t save is lost if it’s closed or reloaded first, and meanwhile it sees other
  tabs’ saves only as it tries to save. While two tabs both can’t save, each may show a run that the
  other’s miss has ended, and that run isn’t kept.
- A browser that’s killed can lose the last minute, which may turn a catch into a miss. If two tabs
  save within a few milliseconds, one ending can be lost, or the slower best may stay.
- In high contrast, the top bar shows only the current lesson’s feathers.
- A pen is taken for a mouse, so touching the sky launches her, and later strokes turn her head.
- A replay that’s paused after her own flight has ended starts again from the beginning.
- The replay’s chart, which is also its slider, is small on a phone.
- The open sky’s towers leave room round the scrap’s path, so they hint at where it won’t go.

## What’s proved, and what’s only tested

*Proved* means true of every dive, and *only tested* means tried on samples. No rule is left to a
check at run time, except that a saved logbook or best is checked as it’s read.

These things are proved.

- **The marker** moves to the scrap on each tick when she can see it. Otherwise it stays exactly where
  it was, and spreads at the wind’s speed. Until the scrap is seen or caught, where it has gone makes
  no difference to the marker, her flight, her head or the pace of the slow motion. A dive gives out
  the scrap’s path only once it has ended.
- **Drag** grows with every degree that her head turns, and at any speed, a tick with it turned leaves
  her slower than one with it straight. Every tick sets her speed that way, and moves her just that
  fast along her heading. Her sight turns only with her heading and her head, and a straight head stays
  straight until she’s told to turn it. The same goes for the ghost.
- **No bird catches a scrap** with under 250 ticks in sight. Each dive’s count starts from nothing,
  goes up on each tick when she can see the scrap, and otherwise stays as it was.
- **A dive has ended** by the time its scrap is due at the street, and its ending never changes. It’s a
  catch exactly when she’s ready and within reach. Unless you give up, it’s a miss only at a tower or
  the street.
- **The logbook** gives each scrap that it’s told of one entry of its own, with just the catch and the
  feathers that it earned. That holds however late or often it’s told, even if the first entry was
  lost. It gains nothing in any other way, and never loses an entry, a catch or a feather. Catches and
  misses add up to the entries, less the one in the air.
- **A miss earns no feather,** and a catch at least one. Its lesson keeps the better count, and every
  other lesson is as it was.
- **A flight becomes the best,** whole, exactly when it’s the first catch in a set lesson or a quicker
  one. It’s compared with the best before it, which gives the right verdict and margin in ticks. A saved
  best is only read as its own lesson’s.
- **To go and the lead** are the distances to the marker that are described above. She’s only ahead if
  she’s nearer, and only behind if she’s farther, and the rival finishes exactly on her last tick.
- **The logbook never shortens her longest run.** It lists the open sky’s scraps and no others, and
  sorts them by the launch times that it’s given. In a list of endings, the run is the catches since
  the last miss, and the longest is the most in a row.

The compiler also rejects code that breaks these rules.

- Nothing that draws or sounds a dive can change it, or play a copy to its end to learn where the
  scrap is. That doesn’t stop game.stet, which knows the gusts, from giving it away, nor a change that
  makes the scrap a public field. The rival is a recording that a dive doesn’t hold.
- Only a launch makes a new scrap for the logbook, and only the end of a dive gives it an ending. Either
  may also enter earlier scraps that the tab couldn’t save. Only the end of a dive can set a best or
  save one late. Nothing else writes to storage, apart from the two switches.

Everything else is only tested, and these are the main parts.

- **Storage is only tested.** The proofs say what a logbook or a best does with what it’s given, late
  or not. They don’t say that the page gives it the right scrap, lesson, time and flight, keeps what it
  couldn’t save, or reads and writes the newest value. Tests try that with reloads, two tabs, and
  storage that’s full, cleared or damaged.
- **What the page shows and plays is only tested,** as are its controls and its clock. Tests read back
  the figures, the words, the chart and the main things on the canvas, and check that a dive has the
  city and the gusts that were chosen on the balcony. Phones are tried at about twenty sizes, with
  emulated touch. At 360 by 640 and 667 by 375, tests also check that the lead and the figures keep
  their places, clear of the touch buttons. Nobody has tried a real phone, or listened to the sound.
- **That the page keeps the scrap’s secret is only tested.** While she flies blind in lesson 3, the
  figures, the lead, the gauge, the portrait, the sound and the picture of the guess are the same for
  three different scraps. All but the picture are compared on into the slow motion, and a rival adds
  only her lead. Lesson 1’s guide leads to the guess, and the ghost only appears afterward.
- **The geometry is only tested,** which covers distances, angles, towers and what she can see. So is
  that no tower hides the drop from the balcony, and that the scrap never outruns the wind or leaves
  the guess.
- **Some counting is only tested.** That covers who earns the second and third feathers, when she first
  reached a scrap too soon, and that the run is counted from the open sky’s list.
- **The balance of the game is only tested,** on samples of gusts and cities. Every lesson can be flown
  for three feathers, and steering at the marker with her head straight is always a miss. In lesson 1, a
  spiral that cuts in takes about 8.8 s, a whole spiral 9.6 s, the first catch above 10 s, and the ghost
  12.2 s.

## Working on it

    stet test           # runs the tests, which need Chromium and take about ten minutes
    stet prove          # proves the claims
    stet release        # writes the site to site/dist

- site/src/rules has the flight, the lessons, the logbook and her bests, with all the proofs. Start at
  dive.stet.
- site/src/picture draws on the canvas, and the end of site/style.css says which layout a window gets.
- The rest of site/src is the page. game.stet has the state of play, hands.stet its input and sky.stet
  its loop. progress.stet keeps the logbook and bests.stet her bests. Both save through saving.stet,
  which says what a failed save leads to.
- app.stet and package.stet say which code may touch a dive, the logbook or a best.
- The page tests share the helpers in playing.tests, flown.tests, pixels.tests and viewport.tests.

The page uses Stet’s look, icons, data table, shortcuts and tooltips, and leaves out four parts that
might have fitted. A dialog for the pause would cover the sky that you paused to study. Tabs for the
lessons would take the arrow keys, and extra/zoomable would take the pointer, and both of those steer.
A toast can’t be taken back once a failed save has been made good, so the page draws that notice itself.
