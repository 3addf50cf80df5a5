// Checks the arm's limits as they come in.

import ./refusal { Refusal }
import ./units { Millimeters, max_magnitude }

// What the arm can do. Its speed and acceleration limits apply in both directions.
pub data Limits {
  // The ends of its travel, in mm.
  min_position: F64,
  max_position: F64,
  // In mm/s.
  max_speed: F64,
  // In mm/s².
  max_acceleration: F64,
}

type RateLimit = F64 where 1.0 / max_magnitude <= it <= max_magnitude

// Limits whose numbers are known to be in range.
pub data CheckedLimits {
  min_position: Millimeters,
  max_position: Millimeters,
  max_speed: RateLimit,
  max_acceleration: RateLimit,
} where min_position <= max_position

pub fn Limits.checked(self) -> CheckedLimits fails Refusal {
  min_position = Millimeters.of(@min_position) else fail :bad_travel
  max_position = Millimeters.of(@max_position) else fail :bad_travel
  if min_position > max_position { fail :bad_travel }

  max_speed = RateLimit.of(@max_speed) else fail :bad_max_speed
  max_acceleration = RateLimit.of(@max_acceleration) else fail :bad_max_acceleration
  CheckedLimits { min_position, max_position, max_speed, max_acceleration }
}
