// Towers stop both a falcon and her sight.
import ./vector { Vector, toward }

// `width` runs from west to east, and `depth` from north to south.
pub data Tower { center: Vector, width: F64, depth: F64 }

pub fn Tower.new(x: F64, y: F64, width: F64, depth: F64) -> Tower {
  Tower { center: Vector { x, y }, width, depth }
}

// Whether the point is inside the tower, or less than `margin` outside one of its walls.
pub fn Tower.covers(self, point: Vector, margin: F64 = 0.0) -> Bool {
  (point.x - @center.x).abs() < @width / 2.0 + margin
    and (point.y - @center.y).abs() < @depth / 2.0 + margin
}

// How far a ray from `start` gets before it meets a tower, up to `limit`.
pub fn clear_distance(towers: [Tower], start: Vector, angle: F64, limit: F64) -> F64 {
  direction = toward(angle)
  var nearest = limit
  for tower in towers {
    offset = tower.center - start
    (enters_x, leaves_x) = crossing(offset.x, tower.width, direction.x) else continue
    (enters_y, leaves_y) = crossing(offset.y, tower.depth, direction.y) else continue
    enters = max(max(enters_x, enters_y), 0.0)
    if enters < min(leaves_x, leaves_y) { nearest = min(nearest, enters) }
  }

  nearest
}

// The distances along a ray at which it enters and leaves the strip between two opposite walls.
fn crossing(middle: F64, thickness: F64, slope: F64) -> (F64, F64)? {
  half = thickness / 2.0
  if slope == 0.0 {
    return if middle.abs() < half { (-F64.infinity(), F64.infinity()) } else { none }
  }

  (one, other) = ((middle - half) / slope, (middle + half) / slope)
  (min(one, other), max(one, other))
}
