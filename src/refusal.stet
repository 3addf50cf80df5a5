// Why a new curve wasn't accepted.
pub type Refusal =
  // There are no points, and no dwells.
  | no_points
  // The point at this index has a number that isn't finite, or a position beyond `max_magnitude`.
  | bad_point(Size)
  // Two different positions were taught at this angle, which is from 0 up to 360.
  | conflicting_points(F64)
  // An end of the travel isn't finite or is beyond `max_magnitude`, or the ends are swapped.
  | bad_travel
  // The speed limit isn't from 1 / `max_magnitude` to `max_magnitude`.
  | bad_max_speed
  // The acceleration limit isn't in that range.
  | bad_max_acceleration
  // The curve plus the trim leaves the arm's travel, at a taught point or between two.
  | overshoot(Overshoot)
  // The least gap isn't from 0 to 180 degrees.
  | bad_least_gap
  // Two neighbors on the shaft are closer than the least gap. Of several such pairs, this is the
  // one whose first angle is lowest.
  | too_close(Neighbors)
  // The dwell at this index has a number that would be bad in a point, or ends at the same angle.
  | bad_dwell(Size)
  // Two dwells overlap or touch.
  | overlapping_dwells(Overlap)

// Why a new trim wasn't accepted.
pub type TrimRefusal =
  // It isn't finite, or is beyond `max_magnitude`.
  | bad_trim
  // It would take the curve that's in use outside the arm's travel.
  | overshoot(Overshoot)

// Where a curve goes furthest outside the arm's travel. The angle is from 0 up to 360, and
// the position includes the trim.
pub data Overshoot { angle: F64, position: F64 }

// Two taught angles, each from 0 up to 360, in the order that a shaft turning forward meets them.
// So the second is the lower one if 0 lies between them.
pub data Neighbors { first_angle: F64, second_angle: F64 }

// The indexes of two dwells, of which the first is the lower.
pub data Overlap { first_index: Size, second_index: Size }
