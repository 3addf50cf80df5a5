// What the arm can do.

import ./refusal { Refusal }
import ./units { Millimeters }

// The ends of the arm's travel, in mm.
pub data Limits { min_position: F64, max_position: F64 }

// Limits whose numbers are known to be in range.
pub data CheckedLimits { min_position: Millimeters, max_position: Millimeters }
  where min_position <= max_position

pub fn Limits.checked(self) -> CheckedLimits fails Refusal {
  min_position = Millimeters.of(@min_position) else fail :bad_travel
  max_position = Millimeters.of(@max_position) else fail :bad_travel
  if min_position > max_position { fail :bad_travel }

  CheckedLimits { min_position, max_position }
}
