// A flight beside the ghost of a straight attempt at the same scrap, and beside her best, in words
// and figures.
import ./course { Course }
import ./fair_play { has_sized_up, is_fair }
import ./falcon { time_of }
import ./flight { Flight, Miss, Outcome, tick_at }
import ./marker { seconds_to_size_up }
import ./pilot { fly_straight }
import ./vector { Vector }

// `best` is the one that this flight was judged against, so it's never the flight itself.
pub data Review { flight: Flight, ghost: Flight, best: Flight? = none }

pub fn Review.new(course: Course, take flight: Flight) -> Review {
  claim identical(result.flight, flight) and result.ghost.seed == flight.seed
  claim is_fair(result.ghost.track, result.ghost.scrap_path, course)
  claim if result.ghost.outcome == :caught { has_sized_up(result.ghost.track) }

  Review { ghost: fly_straight(course, flight.seed), flight }
}

// Of the two flights after this scrap, the one that lasted longer, which has the more complete path
// of the scrap.
pub fn Review.longer(self) -> read Flight {
  if @ghost.ticks() > @flight.ticks() { @ghost } else { @flight }
}

// How long the replay lasts, which is until every bird has finished.
pub fn Review.ticks(self) -> Int { max(@longer().ticks(), @best?.ticks() else 0) }

// Every place that a bird passes in the replay.
pub fn Review.places(self) -> List<Vector> {
  @flight.path() + @ghost.path() + (@best?.path() else [])
}

// Where the real scrap is, at a moment of the replay. If she misses it, it drifts on for the ghost.
pub fn Review.scrap_at(self, seconds: F64) -> Vector {
  chase = if @flight.is_catch() { @flight } else { @longer() }
  chase.scrap_path[tick_at(chase.track, seconds)]
}

pub table describe(outcome: Outcome) -> Str {
  :caught           => "Caught"
  :missed(:fell)    => "Too late"
  :missed(:tower)   => "Met a tower"
  :missed(:gave_up) => "Gave up"
}

pub fn Review.verdict(self) -> Text {
  match (@flight.outcome, @ghost.outcome) {
    (:caught, :caught) => @race_result()
    (:caught, :missed(:tower)) => "The ghost flew straight into a tower."
    (:caught, _) => "The ghost was still on her way when the scrap hit the street."
    (:missed(miss), _) => explain_miss(@flight, miss)
  }
}

fn explain_miss(flight: Flight, miss: Miss) -> Text {
  ending = if miss == :tower {
    "She had to pull up at a tower, and the scrap fell past. Only the sunlit tops are in her way."
  } else {
    "The scrap reached the street. Her closest pass was {closest_pass(flight).to_fixed(0)} m."
  }

  if flight.first_reached_too_soon() is some(marker) {
    return "She reached the scrap too soon, having watched it for {marker.time_watched()} of the {seconds_to_size_up} s that she needs. {ending}"
  }

  if miss == :tower or flight.ready_tick() is not none { return ending }
  "{ending} She watched it for {flight.last().marker.time_watched()} in all, of the {seconds_to_size_up} s that she needs. Turning her head helps her find it."
}

fn Review.race_result(self) -> Text {
  lead = @ghost.ticks() - @flight.ticks()
  gap = time_of(lead.abs())
  detour = @flight.meters().round() - @ghost.meters().round()
  if lead == 0 { return "A dead heat with the ghost." }
  if lead < 0 { return "The ghost got there {gap} sooner." }
  if detour <= 0.0 { return "She beat the ghost by {gap}." }
  "She flew {detour.to_fixed(0)} m farther than the ghost, and still beat her by {gap}."
}

fn closest_pass(flight: Flight) -> F64 {
  var closest = F64.infinity()
  for tick in 0..=flight.ticks() { closest = min(closest, flight.gap_at(tick)) }
  closest
}

pub type Standing = first_best | new_best(ticks: Int) | level | slower(ticks: Int)

pub fn Review.standing(self) -> Standing? {
  claim (result is none) == (@flight.outcome != :caught)
  claim match result {
    none => true
    some(:first_best) => @best is none
    some(:new_best(lead)) => lead > 0 and @best?.track.size == some(@flight.track.size + lead)
    some(:level) => @best?.track.size == some(@flight.track.size)
    some(:slower(lag)) => lag > 0 and @best?.track.size == some(@flight.track.size - lag)
  }

  if not @flight.is_catch() { return none }
  best = @best else return :first_best
  lead = best.ticks() - @flight.ticks()
  if lead > 0 { :new_best(lead) } else if lead == 0 { :level } else { :slower(-lead) }
}

pub fn Standing.words(self) -> Text {
  match self {
    :first_best => "Her first best."
    :new_best(ticks) => "A new best, by {time_of(ticks)}!"
    :level => "Level with her best."
    :slower(ticks) => "{time_of(ticks)} slower than her best."
  }
}

pub table Measure | label: Str {
  ending          | "Ending"
  time            | "Time"
  distance        | "Distance"
  top_speed       | "Top speed"
  sideways        | "Sideways sight"
  head_turned     | "Head turned"
  ready_at        | "Ready at"
}

pub fn Measure.of(self, flight: Flight) -> Text {
  match self {
    :ending => describe(flight.outcome)
    :time => time_of(flight.ticks())
    :distance => "{flight.meters().round().to_fixed(0)} m"
    :top_speed => kilometers_an_hour(flight.top_speed())
    :sideways => "{flight.percent(:sideways)}%"
    :head_turned => "{flight.percent(:head_turned)}%"
    :ready_at => flight.ready_tick().map(time_of) else "Never"
  }
}

pub fn kilometers_an_hour(meters_per_second: F64) -> Text {
  "{(meters_per_second * 3.6).to_fixed(0)} km/h"
}
