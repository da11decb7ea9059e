// The strip under the sky after a dive: the birds' speeds over time, which is also the replay's
// slider.
import icons { Icon }
import ./playback
import ./rules/falcon { tick_seconds, ticks_in }
import ./rules/flight { Flight }
import ./rules/review { Review, kilometers_an_hour }

// The chart's top edge, in meters a second. Across it, one unit is one tick.
const chart_height = 80.0

pub view Timeline(review: Review) {
  tick = min(ticks_in(playback.seconds), review.ticks())

  <div class="timeline">
    <button on.click={playback.toggle(review)}>
      if playback.is_playing {
        <Icon name={icons.pause}/>"Pause"
      } else {
        <Icon name={icons.play}/>"Replay"
      }
    </button>
    <div class="chart">
      <SpeedChart review={review}/>
      <input
        type="range"
        aria-label="Moment of the replay"
        aria-valuetext="{playback.seconds.to_fixed(2)} seconds"
        min="0"
        max={review.ticks()}
        value={tick}
        on.input={playback.show_moment(F64(value) * tick_seconds)}
      />
    </div>
    <div class="speeds">
      <small>"Speed at {playback.seconds.to_fixed(1)} s"</small>
      <span class="hers">{speed_at(review.flight, tick)}</span>
      <span class="ghosts">{speed_at(review.ghost, tick)}</span>
      if review.best is some(best) { <span class="bests">{speed_at(best, tick)}</span> }
    </div>
  </div>
}

fn speed_at(flight: Flight, tick: Int) -> Text {
  snapshot = flight.track.get(tick) else return "Finished"
  kilometers_an_hour(snapshot.falcon.meters_per_second())
}

view SpeedChart(review: Review) {
  birds = if review.best is none {
    "the fledgling and the ghost"
  } else {
    "the fledgling, the ghost and her best"
  }

  <svg
    viewBox="0 0 {review.ticks()} {chart_height}"
    preserveAspectRatio="none"
    role="img"
    aria-label="The speeds of {birds} over time"
  >
    <polyline class="ghosts" points={chart_points(review.ghost)}/>
    <polyline class="hers" points={chart_points(review.flight)}/>

    // Two flights with straight heads have the same speeds, so the dashed line goes on top.
    if review.best is some(best) { <polyline class="bests" points={chart_points(best)}/> }
  </svg>
}

fn chart_points(flight: Flight) -> Text {
  List
    .filled_by(flight.track.size, tick => {
      "{tick},{(chart_height - flight.track[tick].falcon.meters_per_second()).to_fixed(1)}"
    })
    .join(" ")
}
