// The numbers that the library works with, and their ranges.

// Angles are in degrees.
pub const revolution = 360.0

// No position, trim, limit or shaft speed may be larger than this. It's far beyond any machine, and
// is only here so that the arithmetic can't overflow.
export const max_magnitude = 1e9

pub type Angle = F64 where 0.0 <= it < revolution
pub type Millimeters = F64 where -max_magnitude <= it <= max_magnitude

// Rounding can make two trimmed positions equal, but never swaps them.
pub proof fn trim_keeps_order(a: F64, b: F64, trim: Millimeters) {
  claim if a <= b { a + trim <= b + trim }
  claim if b <= a { b + trim <= a + trim }
}

// Returns the same place on the shaft within one revolution, or none if `degrees` isn't finite.
pub fn wrap_angle(degrees: F64) -> Angle? {
  // The other claims rely on this function. The prover can't look inside `floor_mod`, so the tests
  // compare that with exact arithmetic.
  claim identical(result, Angle.of(degrees.floor_mod(360.0)))

  Angle.of(degrees.floor_mod(revolution))
}

expect wrap_angle(360.0) == 0.0 and wrap_angle(725.0) == 5.0
expect wrap_angle(-90.0) == 270.0 and wrap_angle(-1e-300) == 0.0
expect wrap_angle(F64.infinity()) is none and wrap_angle(F64.nan()) is none
