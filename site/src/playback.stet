// Which moment of a finished dive is shown.
import ./rules/falcon { tick_seconds }
import ./rules/review { Review }

pub var seconds = 0.0
pub var is_playing = false

// How long ago her flight was seen to end, if it has been.
pub var since_ending: F64? = none

pub fn show_moment(moment: F64) {
  @seconds = moment
  @is_playing = false
  @since_ending = none
}

pub fn show_ending(review: Review) {
  show_moment(review.flight.seconds())
  @since_ending = 0.0
}

// It plays on from where it was paused, or from the start if her own flight is already over.
pub fn toggle(review: Review) {
  if not @is_playing and @seconds >= review.flight.seconds() { show_moment(0.0) }
  @is_playing = not @is_playing
}

pub fn advance(elapsed: F64, review: Review) {
  @since_ending = @since_ending.map(age => age + elapsed)
  if not @is_playing { return }
  length = F64(review.ticks()) * tick_seconds
  next = min(@seconds + elapsed, length)
  if @seconds < review.flight.seconds() <= next { @since_ending = 0.0 }
  @seconds = next
  @is_playing = next < length
}
