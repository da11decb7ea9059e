@import "stet/look";

@palette { color: #ffd27a; gray: cool }

/* The canvas has the first eight of these colors too, in picture/pen.stet. */
:root {
  --night: #12152e;
  --gold: #ffd27a;
  --coral: #ff6f7d;
  --mist: #a9b4e6;
  --ghost: #7fe9ee;
  --cream: #fff4e0;
  --best: #b9f27c;
  --scrap: #e8452f;
  --panel: #191d3c;
  --line: #30365f;
  --font-size: 0.9375rem;
  --font-heading: "Iowan Old Style", "Palatino Linotype", Palatino, Georgia, "Liberation Serif", serif;
}

button:not(.primary) { background: #2a305a }
button:not(.primary):hover { background: #373e72 }

body { background: var(--night) }

.game {
  display: grid;
  grid-template: auto minmax(0, 1fr) / minmax(0, 1fr);
  height: 100dvh;
  background: var(--night);
  color: var(--cream);
}

.game > header {
  display: flex;
  align-items: center;
  gap: 0.5rem 0.6rem;
  padding: 0.5rem 1.25rem;
  border-bottom: 1px solid var(--line);
}

h1 {
  margin: 0;
  font-size: 1rem;
  font-weight: 400;
  font-style: italic;
  overflow: hidden;
  text-overflow: ellipsis;
  white-space: nowrap;
}

nav {
  display: flex;
  gap: 0.3rem;
  margin-inline: auto;
}

.game nav button {
  flex-direction: column;
  gap: 0.2rem;
  width: 2.1rem;
  height: 2.5rem;
  padding: 0;
  border: 1px solid transparent;
  background: var(--panel);
  color: var(--mist);
  line-height: 1;
}

.game nav button:hover { background: var(--line) }
.game nav button[aria-current="step"] { border-color: var(--gold); color: var(--cream) }

.pips { display: flex; gap: 2px }

.pips i {
  width: 6px;
  height: 7px;
  border-radius: 6px 0;
  background: #454c80;
}

.pips .earned { background: var(--gold) }

.tally {
  margin: 0;
  color: var(--mist);
  font-size: 0.75rem;
  font-variant-numeric: tabular-nums;
  white-space: nowrap;
}

main {
  display: grid;
  grid-template: "sky panel" minmax(0, 1fr) "strip panel" auto / minmax(0, 1fr) var(--panel-width);
}

.sky {
  grid-area: sky;
  position: relative;
}

canvas {
  position: absolute;
  width: 100%;
  height: 100%;
}

canvas.steering { touch-action: none; cursor: crosshair }

.pause-notice {
  position: absolute;
  top: 1rem;
  left: 50%;
  display: flex;
  align-items: center;
  gap: 0.6rem;
  padding: 0.6rem 0.7rem 0.6rem 1.1rem;
  border: 1px solid var(--line);
  border-radius: 0.8rem;
  background: var(--panel);
  translate: -50%;
  white-space: nowrap;
}

.pause-notice p { margin: 0 0.5rem 0 0; font: italic 1.25rem var(--font-heading) }

/* A pointer steers straight through it. Ahead is filled and behind is hollow, for those who can't
   tell their colors apart. */
.lead {
  --tone: var(--cream);
  position: absolute;
  top: 0.25rem;
  left: 50%;
  display: flex;
  align-items: center;
  justify-content: center;
  gap: 0.3em;
  min-width: 9.5em;
  margin: 0;
  padding: 0.1em 0.6em;
  border: 2px solid var(--tone);
  border-radius: 1em;
  background: rgb(18 21 46 / 0.85);
  color: var(--tone);
  font-size: clamp(0.9rem, 3.2vmin, 1.25rem);
  font-weight: 700;
  font-variant-numeric: tabular-nums;
  line-height: 1.3;
  white-space: nowrap;
  translate: -50%;
  pointer-events: none;
}

.lead svg { width: 1.1em; height: 1.1em; stroke-width: 3 }
.lead.ahead { --tone: var(--gold); background: var(--gold); color: var(--night) }
.lead.behind { --tone: var(--coral) }
.lead.finished { --tone: var(--best) }
.lead.guess { font-style: italic; font-weight: 400 }

/* It's slimmer under the lead, so that the two hide little more of the sky than it does alone. */
.lead ~ .pause-notice { top: clamp(1.95rem, 6.8vmin, 2.6rem); padding-block: 0.2rem }

.touch-pad {
  position: absolute;
  inset: auto 0.75rem 0.75rem;
  display: none;
  justify-content: space-between;
  visibility: hidden;
  pointer-events: none;
}

.touch-pad.shown { visibility: visible }

.game .touch-pad button {
  width: 3.6rem;
  height: 3.6rem;
  border: 1px solid rgb(169 180 230 / 0.5);
  border-radius: 50%;
  background: rgb(18 21 46 / 0.65);
  pointer-events: auto;
  touch-action: none;
  -webkit-user-select: none;
  user-select: none;
}

.game .touch-pad button.held { background: var(--mist); color: var(--night) }
.touch-pad svg { width: 1.6rem; height: 1.6rem }

/* The panel */

.panel {
  grid-area: panel;
  display: flex;
  flex-direction: column;
  gap: 0.9rem;
  padding: 1rem;
  overflow-y: auto;
  background: var(--panel);
  border-left: 1px solid var(--line);
  outline: none;
}

.panel > * { margin: 0 }

.eyebrow {
  display: flex;
  align-items: baseline;
  justify-content: space-between;
  color: var(--gold);
  font-size: 0.75rem;
  letter-spacing: 0.12em;
  text-transform: uppercase;
}

.record {
  color: var(--best);
  font-size: 0.9rem;
  letter-spacing: 0;
  text-transform: none;
}

.panel h2 {
  font-family: var(--font-heading);
  margin-top: -0.6rem;
  font-size: 1.9rem;
  font-weight: 400;
  line-height: 1.15;
}

.advice { line-height: 1.55 }

.actions {
  display: flex;
  gap: 0.6rem;
  padding-block: 0.2rem;
}

.actions button {
  flex: 1;
  min-height: 2.75rem;
  font-size: 1rem;
}

.actions .rival { flex: none; color: var(--mist) }
.actions .rival[aria-pressed="true"] { color: var(--best) }

.controls {
  display: grid;
  grid-template-columns: 3.2rem 1fr;
  gap: 0.55rem 0.9rem;
  padding-top: 1rem;
  border-top: 1px solid var(--line);
  color: var(--mist);
  font-size: 0.85rem;
}

.controls dt, .controls dd {
  margin: 0;
  color: inherit;
  font-size: inherit;
}

.controls kbd { color: var(--cream) }
.controls kbd + kbd { margin-left: 0.2rem }

.panel .shortcuts { grid-template-columns: 1fr; gap: 0.3rem; padding-top: 0; border: 0 }
.panel .shortcuts > div { display: grid; grid-template-columns: 3.2rem 1fr; gap: 0.9rem; padding: 0; border: 0 }
.panel .shortcuts dt { order: 1 }

.portrait { --lit: var(--gold); width: 100% }
.panel > .portrait { flex: 1 0 7rem; max-height: 15rem }
.portrait.head-turned { --lit: var(--coral) }
.portrait .course { fill: none; stroke: var(--mist); stroke-dasharray: 2 3; opacity: 0.6 }
.portrait .wings { fill: #a8643a; stroke: var(--cream); stroke-linejoin: round }
.portrait .back { fill: #f6dfba }
.portrait .crown { fill: var(--cream) }
.portrait .beak { fill: #ffc23d }
.portrait .eyes { fill: none; stroke: #2a1c2c; stroke-width: 3.4; stroke-linecap: round }
.portrait .band { fill: var(--mist); opacity: 0.2 }
.portrait.has-scrap .holding { fill: var(--lit); opacity: 0.85 }
.portrait .scrap { fill: none; stroke: var(--mist); stroke-width: 1.5; stroke-dasharray: 2 2 }
.portrait.has-scrap .scrap { fill: var(--scrap); stroke: var(--night); stroke-dasharray: none }

.portrait.ghostly { --lit: var(--ghost) }
.ghostly .wings { fill: #2f6478; stroke: var(--ghost) }
.ghostly .back { fill: #63b9c4 }
.ghostly .crown { fill: #b9f6f8 }

.postures {
  display: grid;
  grid-template-columns: 1fr 1fr;
  gap: 0.6rem;
}

.postures figure {
  margin: 0;
  padding: 0.6rem 0;
  border-radius: var(--radius);
  background: var(--night);
}

.postures figcaption { display: grid; margin: 0.3rem 0 0; color: inherit; text-align: center }

/* It can come with every dive, so each layout puts it clear of everything that she's flown by. */
.save-notice {
  position: var(--notice-position);
  inset: var(--notice-inset);
  z-index: 5;
  display: flex;
  align-items: center;
  justify-content: space-between;
  gap: 0.6rem;
  padding: 0.25rem 0.25rem 0.25rem 0.7rem;
  border-radius: var(--radius);
  background: var(--cream);
  color: var(--night);
  font-size: 0.8rem;
  line-height: 1.2;
}

.panel > .save-notice { margin-top: auto }
.save-notice p { margin: 0 }
.save-notice button { color: var(--cream) }

/* The strip under the sky */

.strip {
  grid-area: strip;
  display: grid;
  align-items: center;
  min-height: 6rem;
  padding: 0.5rem 1.25rem;
  border-top: 1px solid var(--line);
}

/* The figures go under the gauge if it would be too small to steer by beside them. */
.instruments {
  --lit: var(--mist);
  display: flex;
  flex-wrap: wrap;
  align-items: center;
  justify-content: center;
  gap: 0.4rem 1rem;
}

.instruments.has-scrap { --lit: var(--gold) }
.instruments.has-scrap.head-turned { --lit: var(--coral) }

.sight { flex: 99 1 13.5rem; min-width: 0; max-width: 30rem }

.sight p {
  margin: 0 0 0.3rem;
  color: var(--lit);
  text-align: center;
  font-variant-numeric: tabular-nums;
  white-space: nowrap;
}

.gauge { display: block; width: 100% }
.gauge .horizon { stroke: var(--mist); stroke-width: 0.5; opacity: 0.6 }
.gauge .band { fill: var(--mist); opacity: 0.25 }
.has-scrap .gauge .holding { fill: var(--lit); opacity: 0.9 }
.gauge .spot { fill: var(--mist); opacity: 0.8 }
.has-scrap .gauge .spot { fill: var(--scrap); stroke: var(--night); stroke-width: 0.6; opacity: 1 }

/* Each column has a set width, so that no figure moves as another changes. */
.instruments dl {
  display: grid;
  flex-grow: 1;
  grid-template-columns: var(--figure-columns);
  justify-content: space-evenly;
  margin: 0;
}

.instruments dt { color: var(--mist); font-size: 0.75rem }

.instruments dd {
  margin: 0;
  font-size: var(--figure-size);
  font-variant-numeric: tabular-nums;
  white-space: nowrap;
}

.head-turned .drag dd { color: var(--coral) }

.watched dt { white-space: nowrap }
.watched svg { width: 1em; height: 1em; margin-right: 0.2em; stroke-width: 3.5 }
.watched.ready :is(dt, dd) { color: var(--gold) }

.to-go.guess dd { color: var(--mist); font-style: italic }

/* After a dive */

.standing {
  display: flex;
  align-items: center;
  gap: 0.6rem;
  color: var(--best);
  font-size: 1.05rem;
}

.standing svg { flex: none; width: 1.25em; height: 1.25em }

.standing.is-new {
  padding: 0.6rem 0.8rem;
  border-radius: var(--radius);
  background: linear-gradient(100deg, var(--best), var(--gold));
  box-shadow: 0 0 1.5rem rgb(185 242 124 / 0.35);
  color: var(--night);
  font-size: 1.15rem;
  font-weight: 700;
}

@media (prefers-reduced-motion: no-preference) {
  .standing.is-new { animation: arrive 0.7s cubic-bezier(0.2, 1.5, 0.4, 1) }
}

@keyframes arrive {
  from { scale: 0.5; box-shadow: 0 0 4rem var(--best) }
}

.verdict { font-size: 1.05rem; line-height: 1.45; scroll-margin-bottom: 0.5rem }

.goals {
  display: grid;
  gap: 0.35rem;
  padding: 0;
  list-style: none;
  color: var(--mist);
}

.goals li {
  display: flex;
  align-items: center;
  gap: 0.6rem;
  margin: 0;
}

.goals svg { width: 1.25rem; height: 1.25rem; opacity: 0.45 }
.goals .earned { color: var(--cream) }
.goals .earned svg { color: var(--gold); fill: rgb(255 210 122 / 0.4); opacity: 1 }

.panel .comparison {
  --row-background: var(--panel);
  flex: none;
  border: 0;
  background: none;
}

.comparison :is(th, td) {
  height: auto;
  padding: 0.4rem 0;
  white-space: normal;
  border-color: var(--line);
  background: none;
}

.comparison tr > :nth-child(1) { color: var(--mist) }
.comparison tr > :nth-child(2) { color: var(--gold) }
.comparison tr > :nth-child(3) { color: var(--ghost) }
.comparison tr > :nth-child(4) { color: var(--best) }
.comparison tr > * + * { padding-left: 0.4rem }
.comparison:has(th:nth-child(4)) :is(th, td) { font-size: 0.8rem }

.legend {
  display: flex;
  flex-wrap: wrap;
  gap: 0.2rem 1rem;
  padding: 0;
  list-style: none;
  color: var(--mist);
  font-size: 0.8rem;
}

.legend li { margin: 0 }

.legend li::before {
  content: "";
  display: inline-block;
  width: 1.1rem;
  margin-right: 0.4rem;
  border-top: 3px solid var(--swatch);
  vertical-align: middle;
}

.legend .sideways { --swatch: var(--gold) }
.legend .turned { --swatch: var(--coral) }
.legend .guessing { --swatch: var(--mist) }
.legend .straight { --swatch: var(--ghost) }
.legend .best::before { border-top: 2px dashed var(--best) }
.legend .drift::before { border-top: 2px dotted var(--cream) }

.timeline {
  display: grid;
  grid-template-columns: 6.5rem 1fr 6.25rem;
  align-items: center;
  gap: 1.1rem;
}

.hers { color: var(--gold) }
.ghosts { color: var(--ghost) }
.bests { color: var(--best) }

.speeds {
  display: grid;
  font-variant-numeric: tabular-nums;
  white-space: nowrap;
}

.speeds:has(.bests) { line-height: 1.15 }
.speeds .bests { text-decoration: underline dashed 1px; text-underline-offset: 0.2em }
.speeds small { color: var(--mist) }

.chart {
  position: relative;
  height: 4.5rem;
  border-radius: var(--radius);
  background: var(--panel);
}

.chart > * {
  position: absolute;
  width: 100%;
  height: 100%;
  margin: 0;
}

.chart polyline {
  fill: none;
  stroke: currentColor;
  stroke-width: 2;
  vector-effect: non-scaling-stroke;
}

.chart .bests { stroke-dasharray: 6 4 }

/* The slider is only a cursor that's dragged across the chart. */
.chart input { appearance: none; background: none; cursor: ew-resize }
.chart input::-webkit-slider-runnable-track { height: 100%; background: none }
.chart input::-moz-range-track { background: none }

.chart input::-webkit-slider-thumb {
  appearance: none;
  width: 4px;
  height: 4.5rem;
  margin: 0;
  border: 0;
  border-radius: 2px;
  background: var(--cream);
}

.chart input::-moz-range-thumb {
  width: 4px;
  height: 4.5rem;
  border: 0;
  background: var(--cream);
}

/* Touch screens */

.controls.for-touch { display: none }

@media (any-pointer: coarse) {
  .touch-pad { display: flex }
}

@media (pointer: coarse) {
  .controls.for-touch { display: block }
  .controls.for-mouse { display: none }
}

/* Layouts

   A window gets the first of these that fits it. Sizes are in pixels, at the usual 16 to a rem.

     Upright    Under 480 wide. Or up to 656 wide and over 480 tall. Or up to 832 wide, and at least
                as tall as that. The panel is under the sky, and the page scrolls.
     Sideways   Up to 480 tall. The panel is beside the sky, and scrolls by itself.
     Desk       Any other. The panel is beside the sky, as the rules above have it.

   So a phone is Upright or Sideways, as it's held. Two more parts only change the spacing: Tight is
   for a short window, and Roomy for one that's wider than any phone.

   Each part changes the rules above, and none changes what another has set. The exception is a
   window of exactly 480 by 480, which gets Sideways and then Upright on top of that. */

/* Desk */
main {
  --narrow-panel: 18.5rem;
  --panel-width: var(--narrow-panel);

  /* Speed, Drag, Lands in, Watched and To go. */
  --figure-columns: 5.1rem 3.4rem 3.7rem 3.7rem 3.6rem;
  --figure-size: 1rem;

  /* The notice is at the foot of the panel. */
  --notice-position: sticky;
  --notice-inset: auto auto 0;

  /* How much height Upright keeps from the sky: the top bar's two rows, the strip without its
     gauge, and the panel as far as Launch. Those take 20.3rem on a touch screen, and the rest is a
     margin under Launch. */
  --all-but-sky: 20.75rem;
}

/* Sideways */
@media (height <= 30rem) and (width >= 30rem) {
  main {
    --figure-columns: 4.6rem 3rem 3.4rem 3.5rem 3.3rem;
    --figure-size: 0.95rem;
  }

  /* A result needs the whole panel, so its notice goes over the replay. It's just under the top
     bar, which is 3.1rem tall on a touch screen, and just clear of a narrow panel. */
  main[data-stage="over"] {
    --notice-position: fixed;
    --notice-inset: 3.3rem calc(var(--narrow-panel) + 0.25rem) auto 0.25rem;
  }

  .game > header { padding-inline: 0.75rem }
  .strip { padding-inline: 0.5rem }
  .panel { gap: 0.5rem }
  .panel h2 { font-size: 1.5rem }

  /* Launch comes before the advice. */
  main:is([data-stage="perched"], [data-stage="diving"]) .panel > :is(.eyebrow, h2, .actions) { order: -1 }

  /* Up to 600 wide, the title goes, and the panel gives way to the five figures. Beside a replay it
     keeps its width, and the strip goes under it. */
  @media (width <= 37.5rem) {
    h1 { position: absolute; width: 0 }
    .game > header nav { flex: 1; min-width: 0 }
    .game nav button { flex: 1; min-width: 0 }
    .eyebrow { flex-wrap: wrap }
    .actions button { padding-inline: 0.35rem }
    main { grid-template-columns: 19rem minmax(0, 1fr) }

    main:is([data-stage="welcome"], [data-stage="over"]) {
      grid-template: "sky panel" minmax(0, 1fr) "strip strip" auto / 1fr var(--panel-width);
    }
  }
}

/* Upright */
@media (width < 30rem),
  (width <= 41rem) and (height > 30rem),
  (width <= 52rem) and (orientation: portrait) {
  main {
    --figure-columns: 25% 17% 18% 19% 21%;
    --figure-size: 1rem;

    /* The notice is a bar across the top of the screen. */
    --notice-position: fixed;
    --notice-inset: 0 0 auto;

    /* The sky takes what's left of the first screenful. The gauge is 7.2% as tall as it's wide. */
    --sky: clamp(150px, 100svh - var(--all-but-sky) - 7.2vw, max(44svh, 16rem));
    grid-template: "sky" var(--sky) "strip" auto "panel" 1fr / minmax(0, 1fr);
  }

  .game { height: auto; min-height: 100dvh }
  .game > header { flex-wrap: wrap; padding-inline: 0.75rem }
  h1 { flex: 1 }
  nav { order: 1; width: 100% }
  .game nav button { flex: 1; min-width: 0 }

  .strip { padding-inline: 1rem }
  .instruments { flex-flow: column; align-items: stretch }
  .sight { flex: none; max-width: none }
  .instruments dl { text-align: center }
  .timeline { grid-template-columns: 5.75rem 1fr 6rem; gap: 0.6rem }

  .panel { border-left: 0; gap: 0.7rem }
  .panel h2 { font-size: 1.5rem }
  .panel > .portrait { display: none }
  .panel > .alert { order: -2 }
  .panel > :is(.eyebrow, h2, .standing, .actions) { order: -1 }
  .save-notice { padding-block: 0; border-radius: 0 }
}

/* Tight: all of Sideways, and Upright up to 600 tall. */
@media (height <= 30rem), (height <= 37.5rem) and (width <= 41rem) {
  /* With the rules here, the top bar, the strip and the panel as far as Launch take 16.9rem. */
  main { --all-but-sky: 17.6rem }

  .game > header { row-gap: 0.1rem; padding-block: 0.15rem }
  .pause-notice { gap: 0.4rem; padding-inline: 0.7rem 0.3rem }

  .strip { min-height: 3.75rem; padding-block: 0.2rem }
  .instruments { gap: 0.15rem 0.5rem }
  .instruments :is(p, dt, dd) { margin: 0; line-height: 1.2 }
  .chart { height: 3rem; overflow: hidden }
  .speeds, .sight p { font-size: 0.8rem }

  .panel { padding: 0.5rem 0.75rem }
  .panel h2 { margin-top: -0.4rem }
  .verdict { font-size: 0.95rem; line-height: 1.3 }
}

/* Roomy: over 992 wide, the top bar and the panel are larger. */
@media (width > 62rem) {
  main { --panel-width: 22.5rem }
  h1 { font-size: 1.35rem }
  .game nav button { width: 2.6rem }
  .tally { font-size: inherit }

  @media (height > 30rem) {
    .game > header { column-gap: 1.5rem }
    .panel { padding: 1.4rem 1.5rem }
  }
}

/* Over 1120 wide, the figures always fit beside the gauge, and on a Desk they're larger too. */
@media (width > 70rem) {
  .instruments { flex-wrap: nowrap; justify-content: space-between }
  .sight { flex: 0 1 30rem; max-width: none }
  .instruments dl { flex-grow: 0; justify-content: normal }

  @media (height > 30rem) {
    main {
      --figure-columns: 6.5rem 4.75rem 4.75rem 4.5rem 4.5rem;
      --figure-size: 1.25rem;
    }

    .instruments { column-gap: 2rem }
  }
}
