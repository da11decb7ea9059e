// The strip under the sky, which gives her senses as figures.
import icons { Icon }
import ./game
import ./rules/drag { drag_percent }
import ./rules/falcon { tick_seconds }
import ./rules/race { meters_to_go }
import ./rules/review { kilometers_an_hour }
import ./rules/sight { band_angle, band_half_width }

// The gauge runs this many degrees to either side of her course.
const gauge_range = 120.0

live falcon = game.snapshot.falcon
live marker = game.snapshot.marker

live seconds_flown = if game.stage is :diving(dive, _) {
  F64(dive.ticks) * tick_seconds
} else {
  0.0
}

fn sight_report() -> Text {
  if game.is_perched {
    return if game.has_scrap { "Lined up" } else { "Turn until a band lights up" }
  }

  if not game.has_scrap {
    return "Guessing, within {@marker.radius().ceil().to_fixed(0)} m"
  }

  if @falcon.head == 0 { "In sight" } else { "In sight, with her head turned" }
}

pub view Instruments() {
  <div class="instruments" class.has-scrap={game.has_scrap} class.head-turned={@falcon.head != 0}>
    <div class="sight">
      <p>{sight_report()}</p>
      <Gauge/>
    </div>
    <dl>
      <div>
        <dt>"Speed"</dt>
        <dd>
          {kilometers_an_hour(if game.is_perched { 0.0 } else { @falcon.meters_per_second() })}
        </dd>
      </div>
      <div class="drag">
        <dt>"Drag"</dt>
        <dd>"×{(F64(drag_percent(@falcon.head)) / 100.0).to_fixed(2)}"</dd>
      </div>
      <div>
        <dt>"Lands in"</dt>
        <dd>"{(F64(game.course.fall_seconds) - @seconds_flown).to_fixed(1)} s"</dd>
      </div>
      <div class="watched" class.ready={@marker.is_sized_up()}>
        <dt>
          if @marker.is_sized_up() { <Icon name={icons.check}/>"Ready" } else { "Watched" }
        </dt>
        <dd>{@marker.time_watched()}</dd>
      </div>
      <div class="to-go" class.guess={not @marker.is_in_sight()}>
        <dt>"To go"</dt>
        <dd>"{meters_to_go(game.snapshot).to_fixed(0)} m"</dd>
      </div>
    </dl>
  </div>
}

// Her field of view laid flat, with her course in the middle. One unit across is one degree.
view Gauge() {
  bearing = @falcon.bearing_of(@marker.last_seen).clamp(-gauge_range, gauge_range)
  blur = @marker.radius().atan2(@falcon.position.distance_to(@marker.last_seen)).to_degrees()

  <svg
    class="gauge"
    viewBox="-125 -9 250 18"
    role="img"
    aria-label="Where the marker lies between her bands of sight"
  >
    <path class="horizon" d="M -120 0 H 120 M 0 -5 V 5"/>
    for side in [-1, 1] {
      middle = F64(@falcon.head) + F64(side) * band_angle
      <rect
        class="band"
        class.holding={(bearing - middle).abs() <= band_half_width}
        x={middle - band_half_width}
        y="-8"
        width={2.0 * band_half_width}
        height="16"
        rx="2"
      />
    }
    <ellipse class="spot" cx={bearing} rx={3.0 + blur} ry="3"/>
  </svg>
}
