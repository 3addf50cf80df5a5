import ./extremes { cut_at_extremes }
import ./spline

const arm = CheckedLimits {
  min_position: 0.0,
  max_position: 120.0,
  max_speed: 1.0,
  max_acceleration: 1.0,
}

// Halfway between the last two points, their curve bulges to 112.5 mm.
const bulge = [
  CheckedPoint { angle: 0.0, position: 0.0 },
  CheckedPoint { angle: 120.0, position: 90.0 },
  CheckedPoint { angle: 240.0, position: 90.0 },
]

fn overshoot_with(trim: Millimeters) -> Overshoot? {
  curve = cut_at_extremes(spline.fit(bulge), arm)
  check_travel(curve, :spline, bulge, arm, trim) catch overshoot { return overshoot }
  none
}

test "a curve is judged with the trim added, between its points too" {
  expect overshoot_with(each(0.0, 7.5, 7.5 + 0.99e-9)) is none

  trim = each(7.5 + 1.01e-9, 10.0, 1e9)
  overshoot = overshoot_with(trim) else panic("it's refused")
  expect overshoot.angle.is_near(180.0, 1e-9) and overshoot.position.is_near(112.5 + trim, 1e-12)
}

fn point_outside_with(trim: Millimeters) -> Overshoot? {
  foreseen_overshoot(:monotone, bulge, arm, trim)
}

test "a taught point plus the trim gets the allowance for rounding, and no more" {
  expect overshoot_with(each(-1e-12, -1e-9)) is none
  expect point_outside_with(each(-1e-12, -1e-9)) is none

  beyond = (-1e-9).nextafter(-1.0)
  expect overshoot_with(beyond) == Overshoot { angle: 0.0, position: beyond }
  expect point_outside_with(beyond) == Overshoot { angle: 0.0, position: beyond }
  expect point_outside_with(30.0) is none
  expect point_outside_with(30.5) == Overshoot { angle: 120.0, position: 120.5 }
}

test "a trim of 0 leaves even the sign of a zero alone" {
  expect trimmed(-0.0, each(0.0, -0.0)).bits() == (-0.0).bits()
}
