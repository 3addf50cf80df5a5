// Why a curve's pieces and knots show whether it stays inside the travel.

part of travel

// A curve is cut so that, with no trim, a piece only seems to leave the travel if a knot does.
proof fn shows_its_overshoot(curve: Curve, index: Size, limits: CheckedLimits, trim: Millimeters) {
  require index < curve.knots.size, is_clear_cut(curve.piece(index), limits)
  require not is_trimmed_piece_within_allowance(curve.piece(index), limits, trim)

  claim not is_trimmed_curve_within_allowance(curve, limits, trim)
  claim if trim == 0.0 {
    curve.knots.any(knot => not is_exactly_inside(knot.pose.position + trim, limits))
  }

  if trim == 0.0 {
    spec piece = curve.piece(index)
    prove every control in piece.position_controls() { control + trim == control + 0.0 }
    prove curve.knots.any(knot => not is_exactly_inside(knot.pose.position, limits))
  }
}

pub proof fn stays_near_travel(
  curve: Curve,
  limits: CheckedLimits,
  trim: Millimeters,
  angle: Angle,
) {
  require is_trimmed_curve_within_allowance(curve, limits, trim)

  spec position = curve.pose_at(angle).position

  claim limits.min_position - 1e-9 <= trimmed(position, trim) <= limits.max_position + 1e-9
  claim trimmed(position, trim) == position + trim

  prove limits.min_position - 1e-9 <= position + trim <= limits.max_position + 1e-9
  prove position.is_finite()
}

// With a trim, the taught points need no more room than the curve that they're on.
pub proof fn points_fit_with_curve(
  curve: Curve,
  points: [CheckedPoint],
  limits: CheckedLimits,
  trim: Millimeters,
) {
  require every point in points { curve.has_knot_at(point.angle, point.position) }

  claim if trim != 0.0 and is_trimmed_curve_within_allowance(curve, limits, trim) {
    every point in points {
      is_trimmed_place_within_allowance(point.position, limits, trim)
    }
  } by {
    prove every point in points {
      is_trimmed_place_within_allowance(point.position, limits, trim)
    } by {
      prove curve.pose_at(point.angle).position == point.position
      stays_near_travel(curve, limits, trim, point.angle)
      trim_keeps_order(curve.pose_at(point.angle).position, point.position, trim)
    }
  }
}

// Floats that are equal may still differ, in the sign of a zero.
pub proof fn equals_are_as_near(held: F64, a: F64, b: F64) {
  require a == b, (held - a).abs() <= 1e-6
  claim (held - b).abs() <= 1e-6
}
