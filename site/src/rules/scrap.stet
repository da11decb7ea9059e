// How a dropped scrap drifts on the wind.
import math { tau }
import random
import ./course { Course }
import ./falcon { tick_seconds }
import ./vector { Vector, toward }

// Air flows round a tower, and keeps a scrap this far from its walls.
const cushion = 22.0

// A scrap rides a slow gust and a quick one. Its seed sets where in their cycles they begin.
pub type Scrap { pub readonly position: Vector, slow_gust: F64, quick_gust: F64 }

pub fn Scrap.new(position: Vector, seed: Int) -> Scrap {
  var rng = random.new(seed)
  Scrap { position, slow_gust: rng.float() * tau, quick_gust: rng.float() * tau }
}

// Drifts for one tick, sliding along any tower that's in the way.
pub fn Scrap.drift(edit self, course: Course) {
  @slow_gust += 0.5 * tick_seconds
  @quick_gust += 1.3 * tick_seconds
  gust = 0.7 * @slow_gust.sin() + 0.3 * @quick_gust.sin()
  wind = course.wind
  step = toward(wind.angle + wind.swing * gust) * (F64(wind.drift) * tick_seconds)

  for part in [Vector { x: step.x }, Vector { y: step.y }] {
    next = @position + part
    if not course.towers.any(tower => tower.covers(next, margin: cushion)) { @position = next }
  }
}
