// What the rules ask of a track, from its launch to its last tick. Only claims use these.
import ./course { Course, balcony }
import ./drag { launch_speed }
import ./falcon { Falcon, pays_her_way, ticks_per_second }
import ./flight { Snapshot }
import ./marker { Marker }
import ./sight { can_see }
import ./vector { Vector }

// If she can see the scrap, the marker moves to it and she has watched it for one more tick.
// Otherwise the marker stays put, and spreads as fast as the wind blows.
pub spec fn follows_sight(
  was: Marker,
  now: Marker,
  falcon: Falcon,
  scrap: Vector,
  course: Course,
) -> Bool {
  if can_see(falcon.position, falcon.heading + F64(falcon.head), scrap, course.towers) {
    identical(now.last_seen, scrap)
      and now.spread == 0
      and now.ticks_watched == was.ticks_watched + 1
  } else {
    identical(now.last_seen, was.last_seen)
      and now.ticks_watched == was.ticks_watched
      and now.spread > was.spread
      and (now.spread - was.spread) * ticks_per_second == course.wind.drift * 1000
  }
}

// Every bird sets off alike, and knows only where the scrap was dropped.
spec fn is_fair_start(start: Snapshot, scrap: Vector, course: Course) -> Bool {
  (falcon, marker) = (start.falcon, start.marker)
  identical(falcon.position, balcony)
    and falcon.speed == launch_speed
    and falcon.head == 0
    and identical(marker.last_seen, course.drop_point)
    and marker.spread == 0
    and marker.ticks_watched == 0
    and identical(scrap, course.drop_point)
}

pub spec fn is_fair(track: [Snapshot], scrap_path: [Vector], course: Course) -> Bool {
  track.size == scrap_path.size
    and track.size >= 1
    and is_fair_start(track[0], scrap_path[0], course)
    and every tick in 1..track.size {
      (before, after) = (track[tick - 1], track[tick])
      follows_sight(before.marker, after.marker, after.falcon, scrap_path[tick], course)
        and pays_her_way(before.falcon, after.falcon)
    }
}

// How many ticks she has seen the scrap on. In a fair track, those are the ones that leave the
// marker with no spread. The launch isn't a tick.
pub spec fn ticks_in_sight(track: [Snapshot]) -> Int {
  track[1..].count(snapshot => snapshot.marker.spread == 0)
}

// It takes five seconds of sight, in all, to size a scrap up.
pub spec fn has_sized_up(track: [Snapshot]) -> Bool { ticks_in_sight(track) >= 250 }
