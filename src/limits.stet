// Checks the arm's limits as they come in.

import ./refusal { Refusal }
import ./units { Millimeters, max_magnitude, revolution }

// What the arm can do, and how closely its points may be taught. Its speed and acceleration limits
// apply in both directions.
pub data Limits {
  // The ends of its travel, in mm.
  min_position: F64,
  max_position: F64,
  // In mm/s.
  max_speed: F64,
  // In mm/s².
  max_acceleration: F64,
  // How far apart neighboring points have to be, in degrees, from 0 to 180. 0 checks nothing.
  least_gap: F64 = 0.0,
}

type RateLimit = F64 where 1.0 / max_magnitude <= it <= max_magnitude
pub type LeastGap = F64 where 0.0 <= it <= revolution / 2.0

// The arm's own limits, whose numbers are known to be in range. The least gap is kept apart, so
// that no curve or speed can depend on it.
pub data CheckedLimits {
  min_position: Millimeters,
  max_position: Millimeters,
  max_speed: RateLimit,
  max_acceleration: RateLimit,
} where min_position <= max_position

// The ranges in NOTES.md. They're written out, so that a change to the types above can't move them.
pub spec fn Limits.is_valid(self) -> Bool { @has_valid_arm() and 0.0 <= @least_gap <= 180.0 }

pub spec fn Limits.has_valid_arm(self) -> Bool {
  @has_valid_travel() and is_valid_rate(@max_speed) and is_valid_rate(@max_acceleration)
}

spec fn Limits.has_valid_travel(self) -> Bool { -1e9 <= @min_position <= @max_position <= 1e9 }
spec fn is_valid_rate(limit: F64) -> Bool { 1e-9 <= limit <= 1e9 }

pub fn Limits.checked(self) -> CheckedLimits fails Refusal {
  claim succeeds == @has_valid_arm()
  claim if fails :bad_travel { not @has_valid_travel() }
  claim if fails :bad_max_speed { not is_valid_rate(@max_speed) }
  claim if fails :bad_max_acceleration { not is_valid_rate(@max_acceleration) }

  min_position = Millimeters.of(@min_position) else fail :bad_travel
  max_position = Millimeters.of(@max_position) else fail :bad_travel
  if min_position > max_position { fail :bad_travel }

  max_speed = RateLimit.of(@max_speed) else fail :bad_max_speed
  max_acceleration = RateLimit.of(@max_acceleration) else fail :bad_max_acceleration
  CheckedLimits { min_position, max_position, max_speed, max_acceleration }
}

pub fn Limits.checked_least_gap(self) -> LeastGap fails Refusal {
  LeastGap.of(@least_gap) else fail :bad_least_gap
}
