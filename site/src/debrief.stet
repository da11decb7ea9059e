// The panel after a dive, which compares it with the ghost's and with her best.
import fields
import icons { Icon }
import extra/data_table
import ./briefing { LessonNumber }
import ./game
import ./rules/feathers { Feather, graceful_percent, is_earned }
import ./rules/review { Measure, Review, Standing }

data Line { measure: Text, fledgling: Text, ghost: Text, best: Text }
Line is fields.Fields

table goal(feather: Feather) -> Text {
  :caught   => "Catch the scrap"
  :swift    => "Beat the ghost"
  :graceful => "Sideways sight for {graceful_percent}% of the dive"
}

pub view Debrief(review: Review) {
  <LessonNumber/>
  <h2>
    if review.flight.is_catch() { "Caught!" } else { "Missed" }
  </h2>
  if game.standing is some(standing) { <Result standing={standing}/> }
  <p id="verdict" class="verdict">{review.verdict()}</p>
  <Choices is_catch={review.flight.is_catch()}/>
  <ul class="goals">
    for feather in Feather.all {
      has_earned = is_earned(feather, review.flight, review.ghost)
      <li class.earned={has_earned}>
        <Icon name={icons.feather}/>
        <span class="sr-only">
          if has_earned { "Earned: " } else { "Not earned: " }
        </span>
        {goal(feather)}
      </li>
    }
  </ul>
  <Comparison review={review}/>
  <ul class="legend" aria-label="The lines on the sky">
    <li class="sideways">"Sideways sight"</li>
    <li class="turned">"Head turned"</li>
    <li class="guessing">"Guessing"</li>
    <li class="straight">"The ghost"</li>
    if review.best is not none { <li class="best">"Her best"</li> }
    <li class="drift">"The scrap’s drift"</li>
  </ul>
}

view Result(standing: Standing) {
  <p id="standing" class="standing" class.is-new={standing is :new_best(_)}>
    <Icon name={if standing is :first_best | :new_best(_) { icons.trophy } else { icons.timer }}/>
    {standing.words()}
  </p>
}

// The way forward has the focus, so Enter is all that it takes to go on.
view Choices(is_catch: Bool) {
  next = if is_catch { game.lesson.next() } else { none }

  <div
    class="actions"
    role="group"
    aria-labelledby={if game.standing is none { "verdict" } else { "standing verdict" }}
  >
    <button
      class.primary={next is none}
      autofocus={next is none}
      on.click={game.perch(game.lesson)}
    >
      if game.lesson == :open_sky { "Another city" } else { "Try again" }
    </button>
    if next is some(lesson) {
      <button class="primary" autofocus on.click={game.perch(lesson)}>"Next lesson"</button>
    }
  </div>
}

view Comparison(review: Review) {
  live lines = Measure.all.map(measure => Line {
    measure: measure.label,
    fledgling: measure.of(review.flight),
    ghost: measure.of(review.ghost),
    best: review.best.map(best => measure.of(best)) else "",
  })

  live columns = [
    data_table.column("measure", "Compared", sortable: false),
    data_table.column("fledgling", "Fledgling", sortable: false, numeric: true),
    data_table.column("ghost", "Ghost", sortable: false, numeric: true),
    data_table.column("best", "Best", sortable: false, hidden: review.best is none, numeric: true),
  ]
  live comparison = data_table.table(@lines, line => line.measure, @columns)

  <data_table.Table
    table={@comparison}
    label={
      if review.best is none {
        "The flight and the ghost"
      } else {
        "The flight, the ghost and her best"
      }
    }
    cards={false}
    class="comparison"
  />
}
