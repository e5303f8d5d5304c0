// How a plate cools while it waits on the pass.
import ./plate { Plate }

pub const lukewarm_after = 3
pub const cold_after = 7

const plated_degrees = 74.0
const room_degrees = 22.0
const heat_kept_each_minute = 0.9

pub type Warmth = hot | lukewarm | cold

// Returns how long a plate has waited on the pass, or how long it had when it left.
pub fn minutes_waited(plate: Plate, now: Int) -> Int {
  ready_at = plate.ready_at() else return 0
  max(0, (plate.served_at else plate.end?.at else now) - ready_at)
}

pub fn warmth(minutes: Int) -> Warmth {
  if minutes >= cold_after { :cold } else if minutes >= lukewarm_after { :lukewarm } else { :hot }
}

// Returns a plate's temperature in degrees Celsius, by Newton's law of cooling.
pub fn degrees(minutes: Int) -> Int {
  excess = (plated_degrees - room_degrees) * heat_kept_each_minute.pow(F64(minutes))
  (room_degrees + excess).round().to_int_clamped(0, 100)
}

test degrees {
  0   => 74
  1   => 69
  7   => 47
  500 => 22
}

test warmth {
  2 => :hot
  3 => :lukewarm
  6 => :lukewarm
  7 => :cold
}
