// How a turned head slows a dive. It's all in whole numbers, so that no turn is small enough to be
// lost in rounding.

// Degrees to the right of her body.
pub const widest_head_turn = 70
pub type HeadTurn = Int where -widest_head_turn <= it <= widest_head_turn

// Speeds are in millimeters a second.
pub type Speed = Int where launch_speed <= it <= 76_000
pub const launch_speed = 32_000

// Gravity adds this much speed in each tick. With her head straight, drag cancels it at top speed.
const pull = 500
const top_speed = 75_000
const thinness_of_air = top_speed * top_speed * 100 / pull

// Her drag, as a percentage of what it is with her head straight.
pub fn drag_percent(head: HeadTurn) -> Int {
  claim (result == 100) == (head == 0)
  claim 100 <= result <= 502

  100 + 4 * head.abs() + head * head / 40
}

pub fn speed_after_tick(speed: Speed, head: HeadTurn) -> Speed {
  speed + pull - speed * speed * drag_percent(head) / thinness_of_air
}

// Every further degree, to either side, adds drag.
pub proof fn turning_adds_drag(less: HeadTurn, more: HeadTurn) {
  claim if less.abs() < more.abs() { drag_percent(less) < drag_percent(more) }
}

// However fast she's going, no turn of the head is free.
pub proof fn turning_costs_speed(speed: Speed, head: HeadTurn) {
  claim if head != 0 { speed_after_tick(speed, head) < speed_after_tick(speed, 0) }
}
