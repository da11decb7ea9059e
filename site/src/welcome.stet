// The panel that the page opens with, beside a flight that shows the idea.
import ./bests
import ./game
import ./portrait { Portrait }
import ./progress
import ./rules/lesson { Lesson }

pub view Welcome() {
  lesson = progress.logbook.first_unfinished()

  <p class="eyebrow">"Flying lessons for a city peregrine"</p>
  <h2>"The long way round is quicker"</h2>
  <p class="advice">
    "A falcon’s sharpest sight points 40° to each side of her beak. To watch her food and fly straight at it, she has to turn her head, and that triples her drag. That’s the "
    <span class="ghosts">"blue ghost"</span>
    "."
  </p>
  <p class="advice">
    "So she keeps her head straight, holds the food in that narrow band, and curves in on a "
    <span class="hers">"gold spiral"</span>
    ". She can’t snatch a scrap until she has watched it for 5 seconds in all, and then she may cut straight in. Her parents are about to drop one. Teach her."
  </p>

  // These go by the button, since a short window opens scrolled down to that.
  if progress.was_unreadable {
    <p class="alert warning" role="alert">
      "Your saved logbook couldn’t be read, so a new one has begun."
    </p>
  }
  if not bests.lost.is_empty() {
    <p class="alert warning" role="alert">{name_lost(bests.lost)}</p>
  }
  <div class="actions">
    <button class="primary" autofocus on.click={game.perch(lesson)}>
      if lesson.number() == 1 { "Step onto the balcony" } else { "Go on with “{lesson.title}”" }
    </button>
  </div>
  <div class="postures">
    <figure class="ghosts">
      <Portrait head={-40} bearing={0.0} has_scrap={true} class="ghostly"/>
      <figcaption>"Head turned" <small>"156 km/h"</small></figcaption>
    </figure>
    <figure class="hers">
      <Portrait head={0} bearing={40.0} has_scrap={true}/>
      <figcaption>"Head straight" <small>"270 km/h"</small></figcaption>
    </figure>
  </div>
}

fn name_lost(lessons: [Lesson]) -> Text {
  numbers = lessons.map(lesson => "{lesson.number()}")
  last = numbers.size - 1
  if last == 0 {
    return "Lesson {numbers[0]}’s best couldn’t be read, and was lost."
  }

  "The bests of lessons {numbers[..last].join(", ")} and {numbers[last]} couldn’t be read, and were lost."
}
