// Why a new curve wasn't accepted.
pub type Refusal =
  // The list of points is empty.
  | no_points
  // The point at this index has a number that isn't finite, or a position beyond `max_magnitude`.
  | bad_point(Size)
  // Two different positions were taught at this angle, which is from 0 up to 360.
  | conflicting_points(F64)
