// The state of play: which lesson it is, and how far through it she has got.
import ./bests
import ./opening
import ./playback
import ./progress
import ./rules/course { balcony }
import ./rules/dive { Dive }
import ./rules/falcon { Controls, Falcon, ticks_in }
import ./rules/flight { Flight, Snapshot }
import ./rules/lesson { Lesson }
import ./rules/marker { Marker }
import ./rules/review { Review }
import ./rules/sight { can_see }
import ./rules/slow_motion { pace }
import ./rules/vector { Vector }

// On the balcony she turns this many degrees a second, and can't face back toward the wall.
const aiming_rate = 50.0
const widest_aim = 80.0

pub type Stage =
  | welcome(Review)
  | perched(heading: F64)
  | diving(dive: Dive, seconds_flown: F64)
  | over(Review)

// What the player's hands are asking for. Without a `target` to steer for, `bank` steers.
pub data Steering { bank: F64, target: Vector?, is_turning_head: Bool }

pub var lesson = opening.shown_lesson
pub var stage: Stage = :welcome(opening.review)
pub var is_paused = false

// The best that stood at the last launch. It's only there for rival.stet to show.
pub var best_at_launch: Flight? = none

// This picks the gusts. Each scrap has its own, so its path can't be learned by heart.
var seed = new_seed()

// This tells one balcony from the next, even in the same lesson, without giving away the seed.
pub var balconies_visited = 0

pub live course = @lesson.course(@seed)
pub live best = bests.best_in(@lesson)
pub live has_begun = @stage is not :welcome(_)
pub live is_perched = @stage is :perched(_)
pub live is_diving = @stage is :diving(_, _)
pub live is_flying = @is_diving and not @is_paused

// How the catch that she has just made stands with her best.
pub live standing = if @stage is :over(review) and @lesson.keeps_best {
  review.standing()
} else {
  none
}

// The falcon and her marker as they are now.
pub live snapshot = match @stage {
  :perched(heading) => Snapshot {
    falcon: Falcon { heading },
    marker: Marker.seen_at(@course.drop_point),
  }
  :diving(dive, _) => Snapshot { falcon: dive.falcon, marker: dive.marker }
  :welcome(review) | :over(review) => review.flight.last()
}

// On the balcony she always knows where the scrap is, so there this says whether she'd keep it.
pub live has_scrap = if @stage is :perched(heading) {
  can_see(balcony, heading, @course.drop_point, @course.towers)
} else {
  @snapshot.marker.is_in_sight()
}

// The open sky builds its city round one scrap, so that has to be the scrap that she's sent after.
tested claim if @stage is :diving(dive, _) { dive.course == @course }
tested claim if @stage is :over(review) { review.flight.seed == @seed }

fn new_seed() -> Int { Random.below(1_000_000_000) }

pub fn perch(chosen: Lesson) {
  give_up()
  @lesson = chosen
  @seed = new_seed()
  @balconies_visited += 1
  @stage = :perched(0.0)
  Window.focus("launch")
}

pub fn launch() {
  :perched(heading) = @stage else return
  progress.save_at_launch(@lesson)
  @best_at_launch = @best
  @stage = :diving(Dive(@course, heading, @seed), 0.0)
}

pub fn give_up() {
  if edit @stage is :diving(dive, _) { dive.give_up() }
  finish_if_over()
}

pub fn set_paused(is_wanted: Bool) { @is_paused = is_wanted and @is_diving }

pub fn advance(seconds: F64, steering: Steering) {
  match @stage {
    :perched(_) => aim(seconds, steering)
    :diving(_, _) => if not @is_paused { fly(seconds, steering) }
    :welcome(review) | :over(review) => playback.advance(seconds, review)
  }
}

fn aim(seconds: F64, steering: Steering) {
  :perched(heading) = @stage else return
  wanted = steering.target.map(target => balcony.angle_to(target))
    else (heading + steering.bank * aiming_rate * seconds)
  @stage = :perched(wanted.clamp(-widest_aim, widest_aim))
}

fn fly(seconds: F64, steering: Steering) {
  if edit @stage is :diving(dive, seconds_flown) {
    seconds_flown += seconds * pace(dive)
    for _ in dive.ticks..ticks_in(seconds_flown) { dive.tick(controls_for(dive.falcon, steering)) }
  }

  finish_if_over()
}

fn finish_if_over() {
  :diving(dive, _) = @stage else return
  flight = dive.flight() else return
  @is_paused = false
  var review = Review(@course, flight)
  progress.save_at_ending(review)
  bests.save_late()
  review.best = bests.judge(@lesson, flight)
  playback.show_ending(review)
  @stage = :over(review)
}

fn controls_for(falcon: Falcon, steering: Steering) -> Controls {
  bank = steering.target.map(target => falcon.bank_toward(falcon.position.angle_to(target)))
  Controls { bank: bank else steering.bank, is_turning_head: steering.is_turning_head }
}
