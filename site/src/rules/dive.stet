// One dive after one scrap, a tick at a time.
import ./course { Course, balcony }
import ./fair_play { follows_sight, has_sized_up, is_fair, ticks_in_sight }
import ./falcon { Controls, Falcon, pays_her_way, reach, ticks_per_second }
import ./flight { Flight, Outcome, Snapshot }
import ./marker { Marker }
import ./scrap { Scrap }
import ./sight { can_see }
import ./vector { Vector }

const wing_clearance = 3.0

// The scrap is private, so the code that steers or draws a dive has only the marker to go by. A
// copy that's flown on would still tell, so app.stet says who may call these methods.
pub type Dive {
  pub readonly course: Course,
  pub readonly falcon: Falcon,
  pub readonly marker: Marker,
  pub readonly ticks: Int = 0,
  pub readonly outcome: Outcome? = none,
  pub readonly track: List<Snapshot>,
  scrap: Scrap,
  scrap_path: List<Vector>,
  seed: Int,
}
  // No scrap hangs in the air for ever: by the time it's due at the street, the dive has ended.
  claim 0 <= @ticks <= @course.fall_seconds * ticks_per_second
  claim if @outcome is none { @ticks < @course.fall_seconds * ticks_per_second }

  // Whatever changes a dive, each tick so far has kept the rules of sight and drag. The last one is
  // the falcon, the marker and the scrap as they are now.
  claim is_fair(@track, @scrap_path, @course) and @track.size == @ticks + 1
  claim identical(@track[@ticks], Snapshot { falcon: @falcon, marker: @marker })
  claim identical(@scrap_path[@ticks], @scrap.position)

  // It's a catch only if she's within reach of the real scrap.
  claim if @outcome == some(Outcome.caught) {
    @falcon.position.distance_to(@scrap.position) <= reach
  }

  // Whoever flies her, and however, she never catches a scrap that she hasn't sized up.
  claim if @outcome == some(Outcome.caught) { has_sized_up(@track) }
  claim @marker.ticks_watched == ticks_in_sight(@track)

  // An ending is final, and the place and the gusts never change.
  claim every method { old @outcome is none or identical(self, old self) }
  claim every method { identical(@course, old @course) and @seed == old @seed }

// She has watched her parent from the balcony, so she sets off knowing where the scrap was dropped.
pub fn Dive.new(take course: Course, heading: F64, seed: Int) -> Dive {
  claim result.outcome is none and result.ticks == 0
  claim identical(result.course, course)
  claim identical(result.falcon, Falcon { position: balcony, heading })
  claim result.seed == seed and identical(result.scrap, Scrap(course.drop_point, seed))
  claim identical(result.marker, Marker.seen_at(course.drop_point))

  falcon = Falcon { position: balcony, heading }
  marker = Marker.seen_at(course.drop_point)
  Dive {
    falcon,
    marker,
    track: [Snapshot { falcon, marker }],
    scrap: Scrap(course.drop_point, seed),
    scrap_path: [course.drop_point],
    seed,
    course,
  }
}

pub fn Dive.tick(edit self, controls: Controls) {
  spec was_flying = old @outcome is none

  // An ending is final, and until then time always moves on.
  claim if was_flying { @ticks == old @ticks + 1 } else { identical(self, old self) }

  // It's a catch exactly when she's within reach and has sized it up, counting this tick's sight.
  claim if was_flying {
    (@outcome == some(Outcome.caught))
      == (@falcon.position.distance_to(@scrap.position) <= reach and has_sized_up(@track))
  }

  // She's never told that she has missed without a cause, and never flies on through a tower.
  claim if was_flying {
    match @outcome {
      none => not @is_at_tower()
      some(:caught) => true
      some(:missed(:tower)) => @is_at_tower()
      some(:missed(:fell)) => @ticks == @course.fall_seconds * ticks_per_second
      some(:missed(:gave_up)) => false
    }
  }

  // The marker moves to the scrap if she can see it. Otherwise it stays put, and spreads.
  claim if was_flying {
    follows_sight(old @marker, @marker, @falcon, @scrap.position, @course)
  }

  // The track, which the page draws from, gets that same marker.
  claim if was_flying {
    identical(@track, old @track + [Snapshot { falcon: @falcon, marker: @marker }])
  }

  // However her head came to be turned, she pays for it, and it's never turned unasked.
  claim if was_flying { pays_her_way(old @falcon, @falcon) }
  claim if not controls.is_turning_head and old @falcon.head == 0 { @falcon.head == 0 }

  if @outcome is not none { return }
  @falcon.fly(controls, search_bearing(@falcon, @marker, @ticks))
  @scrap.drift(@course)
  is_seen = can_see(@falcon.position, @falcon.gaze(), @scrap.position, @course.towers)
  @marker.update(if is_seen { @scrap.position } else { none }, @course.wind.drift)
  @ticks += 1
  @track.push(Snapshot { falcon: @falcon, marker: @marker })
  @scrap_path.push(@scrap.position)
  @outcome = judge(@falcon.position, @scrap.position, @marker.is_sized_up(), @course, @ticks)
}

spec fn Dive.is_at_tower(self) -> Bool {
  any tower in @course.towers { tower.covers(@falcon.position, margin: wing_clearance) }
}

// Leaving a scrap to fall is a miss, but a dive that has ended keeps its ending.
pub fn Dive.give_up(edit self) {
  claim identical(self, Dive { ..old self, outcome: old @outcome else Outcome.missed(:gave_up) })

  if @outcome is none { @outcome = :missed(:gave_up) }
}

// The whole story, including where the scrap really went, which stays a secret until the end.
pub fn Dive.flight(self) -> Flight? {
  claim (result is none) == (@outcome is none)
  claim if result is some(flight) { @outcome == some(flight.outcome) }
  claim if result is some(flight) {
    identical(flight.track, @track)
      and identical(flight.scrap_path, @scrap_path)
      and flight.seed == @seed
  }

  Flight { outcome: try @outcome, track: @track, scrap_path: @scrap_path, seed: @seed }
}

// Of two dives that look alike, neither can be told from the other after one more tick, wherever
// their scraps are, unless one is seen or caught. Even then she has flown that tick alike, so her
// head can't have been drawn to the real scrap in order to find it.
pub fn keeps_secret(take one: Dive, take other: Dive, controls: Controls) -> ProofOnly<Bool> {
  claim result

  spec looked_alike = look_alike(one, other)
  one.tick(controls)
  other.tick(controls)
  spec flew_alike = identical(one.falcon, other.falcon)
  spec is_discreet = is_found(one) or is_found(other) or look_alike(one, other)
  proof_only(not looked_alike or (flew_alike and is_discreet))
}

spec fn look_alike(one: Dive, other: Dive) -> Bool {
  identical(
    (one.course, one.falcon, one.marker, one.ticks, one.outcome, one.track),
    (other.course, other.falcon, other.marker, other.ticks, other.outcome, other.track),
  )
}

spec fn is_found(dive: Dive) -> Bool {
  dive.marker.spread == 0 or dive.outcome == some(Outcome.caught)
}

// A catch comes first, so a scrap that's snatched at the last instant counts.
fn judge(falcon: Vector, scrap: Vector, is_ready: Bool, course: Course, ticks: Int) -> Outcome? {
  if is_ready and falcon.distance_to(scrap) <= reach { return :caught }
  if course.towers.any(tower => tower.covers(falcon, margin: wing_clearance)) {
    return :missed(:tower)
  }

  if ticks >= course.fall_seconds * ticks_per_second { :missed(:fell) } else { none }
}

// A turned head sweeps from side to side across the guess, since the scrap may be anywhere in it.
fn search_bearing(falcon: Falcon, marker: Marker, ticks: Int) -> F64 {
  half_width = marker.radius().atan2(falcon.position.distance_to(marker.last_seen)).to_degrees()
  falcon.bearing_of(marker.last_seen) + half_width * (F64(ticks) * 0.15).sin()
}
