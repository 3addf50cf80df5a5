// Returns the remainder of `count * 2^exponent` degrees, worked out in whole numbers.
fn exact_remainder(count: Int, exponent: Int) -> F64 {
  if exponent < 0 {
    return F64(count.floor_mod(360 << -exponent)).ldexp(exponent)
  }

  var remainder = count.floor_mod(360)
  for _ in 0..exponent { remainder = remainder * 2 % 360 }
  F64(remainder)
}

// A count that a float holds exactly.
type Count = Int where -(1 << 53) < it < 1 << 53

test "an angle of any size is wrapped exactly" (count: Count) {
  for exponent in -44..=971 {
    expect wrap_angle(F64(count).ldexp(exponent)) == exact_remainder(count, exponent)
  }
}

test "an angle from 0 up to 360 is left as it is" (angle: Angle) {
  expect wrap_angle(angle) == angle
}

test "only an angle that isn't finite is refused" (degrees: F64) {
  expect (wrap_angle(degrees) is not none) == degrees.is_finite()
}
