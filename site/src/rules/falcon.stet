// How the fledgling flies, and how she turns her head.
import json { Json }
import ./drag { HeadTurn, Speed, launch_speed, speed_after_tick, widest_head_turn }
import ./sight { band_angle }
import ./vector { Vector, toward, turn_between }

pub const ticks_per_second = 50
pub const tick_seconds = 1.0 / F64(ticks_per_second)

// How many whole ticks fit in a time. The nudge keeps a tick's own time from rounding down.
pub fn ticks_in(seconds: F64) -> Int { (seconds / tick_seconds + 1e-6).floor().to_int_clamped(0) }

// A tick is two hundredths of a second, so this is exact.
pub fn time_of(ticks: Int) -> Text { "{(F64(ticks) * tick_seconds).to_fixed(2)} s" }

// In a full bank she turns this many degrees a second.
pub const turn_rate = 140.0

// Rolling into a bank is slower than leveling out, so a tap makes a small correction and a turn
// stops when it's let go.
const roll_in = 0.06
const roll_out = 0.2

const head_degrees_per_tick = 4

// Once she has sized a scrap up, she can snatch it from this close.
pub const reach = 14.0

// `bank` runs from -1, hard left, to 1, hard right.
pub data Controls { bank: F64 = 0.0, is_turning_head: Bool = false }

pub data Falcon {
  position: Vector = Vector {},
  heading: F64 = 0.0,
  bank: F64 = 0.0,
  head: HeadTurn = 0,
  speed: Speed = launch_speed,
}

pub Falcon is Json

// The way that her beak points. Only the head turn that she pays for takes it off her course.
pub fn Falcon.gaze(self) -> F64 {
  claim identical(result, @heading + F64(@head))

  @heading + F64(@head)
}

pub fn Falcon.meters_per_second(self) -> F64 {
  claim identical(result, F64(@speed) / 1000.0)

  F64(@speed) / 1000.0
}

// How far to the right of her course a point lies.
pub fn Falcon.bearing_of(self, point: Vector) -> F64 {
  turn_between(@heading, @position.angle_to(point))
}

// The bank that brings her smoothly onto a course.
pub fn Falcon.bank_toward(self, course: F64) -> F64 {
  (turn_between(@heading, course) / 14.0).clamp(-1.0, 1.0)
}

// Over one tick, her head turn sets her speed, and she moves just that fast along her heading. If
// she could skid, or cover more ground than her speed allows, she could look aside for nothing.
pub spec fn pays_her_way(before: Falcon, after: Falcon) -> Bool {
  meters = F64(after.speed) / 1000.0 * tick_seconds
  after.speed == speed_after_tick(before.speed, after.head)
    and identical(after.position, before.position + toward(after.heading) * meters)
}

// Flies for one tick. If she's turning her head, it's to lay a band of sight along `look_bearing`.
pub fn Falcon.fly(edit self, controls: Controls, look_bearing: F64) {
  claim pays_her_way(old self, self)
  claim if not controls.is_turning_head and old @head == 0 { @head == 0 }

  wanted_head = if controls.is_turning_head { @head_turn_to_see(look_bearing) } else { 0 }
  @head = wanted_head.clamp(@head - head_degrees_per_tick, @head + head_degrees_per_tick)
  @speed = speed_after_tick(@speed, @head)

  @bank = rolled(@bank, controls.bank.clamp(-1.0, 1.0))
  @heading += @bank * turn_rate * tick_seconds
  @position += toward(@heading) * (@meters_per_second() * tick_seconds)
}

// She uses the eye that needs less of a turn, but leans to the one that she's using already, or
// she'd shake her head at anything straight ahead.
fn Falcon.head_turn_to_see(self, bearing: F64) -> HeadTurn {
  turn = if bearing >= F64(@head) / 2.0 { bearing - band_angle } else { bearing + band_angle }
  turn.round().to_int_clamped(-widest_head_turn, widest_head_turn)
}

fn rolled(bank: F64, wanted: F64) -> F64 {
  is_leveling = (wanted - bank) * bank < 0.0
  most = if is_leveling { roll_out } else { roll_in }
  bank + (wanted - bank).clamp(-most, most)
}
