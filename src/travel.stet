// Keeps the arm inside its travel. The arm is at its curve's position plus the trim, so that's what
// is judged.
//
// A test whose name says "trimmed" adds the trim itself. "Within allowance" lets a position be
// outside by a rounding error, and "exactly inside" doesn't.

import ./curve { Curve, knots_rise }
import ./limits { CheckedLimits }
import ./piece { Piece }
import ./points { CheckedPoint }
import ./refusal { Overshoot }
import ./units { Angle, Millimeters, revolution, trim_keeps_order }

// A curve that just touches an end of the travel can seem to pass it, by a rounding error. It may
// do so by this many millimeters, and the arm is then held at that end.
const rounding_allowance = 1e-9

pub spec fn is_exactly_inside(position: F64, limits: CheckedLimits) -> Bool {
  limits.min_position <= position <= limits.max_position
}

pub spec fn is_trimmed_place_within_allowance(
  position: F64,
  limits: CheckedLimits,
  trim: Millimeters,
) -> Bool {
  limits.min_position - 1e-9 <= position + trim <= limits.max_position + 1e-9
    and (trim != 0.0 or is_exactly_inside(position + trim, limits))
}

pub spec fn is_trimmed_curve_within_allowance(
  curve: Curve,
  limits: CheckedLimits,
  trim: Millimeters,
) -> Bool {
  curve.positions_within(limits.min_position - 1e-9, limits.max_position + 1e-9, trim)
}

// A taught position is exact until a trim is added to it, so only then does it get the allowance.
fn are_trimmed_places_within_allowance(
  points: [CheckedPoint],
  limits: CheckedLimits,
  trim: Millimeters,
) -> Bool {
  claim result == every point in points {
    is_trimmed_place_within_allowance(point.position, limits, trim)
  }

  allowance = if trim == 0.0 { 0.0 } else { rounding_allowance }
  (low, high) = (limits.min_position - allowance, limits.max_position + allowance)
  points.all(point => low <= point.position + trim <= high)
}

fn is_trimmed_piece_within_allowance(
  piece: Piece,
  limits: CheckedLimits,
  trim: Millimeters,
) -> Bool {
  piece.stays_within(
    limits.min_position - rounding_allowance,
    limits.max_position + rounding_allowance,
    trim,
  )
}

// Returns true if the piece is sure to stay inside the travel, or has a knot that shows it doesn't.
// This leaves the trim out, so that the knots of a curve never depend on it.
pub fn is_clear_cut(piece: Piece, limits: CheckedLimits) -> Bool {
  claim if piece.middle() is none { result }
  claim if result
      and is_exactly_inside(piece.start.pose.position, limits)
      and is_exactly_inside(piece.end.pose.position, limits) {
    is_trimmed_piece_within_allowance(piece, limits, 0.0)
  }

  // A knot only gets half of the allowance here. With all of it, one that had used it up would
  // leave none for the control values, and its piece could be cut at every float.
  low = limits.min_position - rounding_allowance / 2.0
  high = limits.max_position + rounding_allowance / 2.0
  prove limits.min_position - 1e-9 <= low <= limits.min_position
  prove limits.max_position <= high <= limits.max_position + 1e-9
  is_trimmed_piece_within_allowance(piece, limits, 0.0)
    or not low <= piece.start.pose.position <= high
    or not low <= piece.end.pose.position <= high
}

// Returns where the arm is for a position on its curve. Adding a trim of 0 would turn -0 into 0.
pub fn trimmed(position: F64, trim: Millimeters) -> F64 {
  claim if position.is_finite() { result == position + trim }

  if trim == 0.0 { position } else { position + trim }
}

// Returns true if the overshoot is outside the travel, and is the trimmed position and the angle of
// a knot. A knot's angle may be a revolution later. With a trim, rounding can leave a control value
// outside though no knot is, and that counts too.
pub spec fn is_overshoot_of(
  overshoot: Overshoot,
  curve: Curve,
  limits: CheckedLimits,
  trim: Millimeters,
) -> Bool {
  0.0 <= overshoot.angle < 360.0
    and (not is_exactly_inside(overshoot.position, limits)
      or (trim != 0.0 and not is_trimmed_curve_within_allowance(curve, limits, trim)))
    and curve.knots.any(knot => {
      knot.pose.position + trim == overshoot.position
        and (knot.angle == overshoot.angle or knot.angle - 360.0 == overshoot.angle)
    })
}

// Fails unless the curve that was fitted to the points stays inside the travel at every angle.
pub fn check_travel(curve: Curve, points: [CheckedPoint], limits: CheckedLimits, trim: Millimeters)
    fails Overshoot {
  proved require every point in points { curve.has_knot_at(point.angle, point.position) }
  proved require every i in 0..curve.knots.size { is_clear_cut(curve.piece(i), limits) }

  claim if fails Overshoot(overshoot) { is_overshoot_of(overshoot, curve, limits, trim) }
  claim succeeds
    == (is_trimmed_curve_within_allowance(curve, limits, trim) and every point in points {
      is_trimmed_place_within_allowance(point.position, limits, trim)
    })

  if not are_trimmed_places_within_allowance(points, limits, trim) {
    fail furthest_knot(curve, limits, trim)
  }

  for index in 0..curve.knots.size {
    if not is_trimmed_piece_within_allowance(curve.piece(index), limits, trim) {
      proof shows_its_overshoot(curve, index, limits, trim)
      fail furthest_knot(curve, limits, trim)
    }
  }
}

// A curve is cut so that, with no trim, a piece only seems to leave the travel if a knot does.
proof fn shows_its_overshoot(curve: Curve, index: Size, limits: CheckedLimits, trim: Millimeters) {
  require index < curve.knots.size, is_clear_cut(curve.piece(index), limits)
  require not is_trimmed_piece_within_allowance(curve.piece(index), limits, trim)

  claim not is_trimmed_curve_within_allowance(curve, limits, trim)
  claim if trim == 0.0 {
    curve.knots.any(knot => not is_exactly_inside(knot.pose.position + trim, limits))
  }

  if trim == 0.0 {
    spec piece = curve.piece(index)
    prove every control in piece.position_controls() { control + trim == control + 0.0 }
    prove curve.knots.any(knot => not is_exactly_inside(knot.pose.position, limits))
  }
}

pub spec fn is_point_outside(
  overshoot: Overshoot,
  points: [CheckedPoint],
  limits: CheckedLimits,
  trim: Millimeters,
) -> Bool {
  not is_exactly_inside(overshoot.position, limits)
    and points.any(
      point => point.angle == overshoot.angle and point.position + trim == overshoot.position
    )
}

// Returns the point that's furthest outside the travel, if any is outside at all. On a curve that
// never swings past its points, that's the overshoot to name, though rounding can put a knot beside
// it just as far out.
pub fn furthest_place_outside(
  points: [CheckedPoint],
  limits: CheckedLimits,
  trim: Millimeters,
) -> Overshoot? {
  claim (result is none)
    == every point in points { is_exactly_inside(point.position + trim, limits) }
  claim if result is some(overshoot) { is_point_outside(overshoot, points, limits, trim) }

  worst = try points.max_by(point => distance_outside(point.position + trim, limits))
  if distance_outside(worst.position + trim, limits) > 0.0 {
    return Overshoot { angle: worst.angle, position: trimmed(worst.position, trim) }
  }

  none
}

// Fails with the furthest point if any is outside the travel, by more than its allowance.
pub fn check_positions(points: [CheckedPoint], limits: CheckedLimits, trim: Millimeters)
    fails Overshoot {
  claim succeeds == every point in points {
    is_trimmed_place_within_allowance(point.position, limits, trim)
  }

  claim if fails Overshoot(overshoot) { is_point_outside(overshoot, points, limits, trim) }

  furthest = furthest_place_outside(points, limits, trim) else return
  if not are_trimmed_places_within_allowance(points, limits, trim) { fail furthest }
}

// Returns the lowest and the highest of the points. Any trim that keeps those inside the travel
// keeps them all there.
pub fn outermost_of(points: [CheckedPoint]) -> [CheckedPoint; 2] {
  require not points.is_empty()

  claim every place in result {
    any point in points { identical(point, place) }
  }

  claim every point in points { result[0].position <= point.position <= result[1].position }

  var lowest = points[0], highest = points[0]
  for point in points {
    if point.position < lowest.position { lowest = point }
    if point.position > highest.position { highest = point }
  }

  [lowest, highest]
}

pub proof fn stays_near_travel(
  curve: Curve,
  limits: CheckedLimits,
  trim: Millimeters,
  angle: Angle,
) {
  require is_trimmed_curve_within_allowance(curve, limits, trim)

  spec position = curve.pose_at(angle).position

  claim limits.min_position - 1e-9 <= trimmed(position, trim) <= limits.max_position + 1e-9
  claim trimmed(position, trim) == position + trim

  prove limits.min_position - 1e-9 <= position + trim <= limits.max_position + 1e-9
  prove position.is_finite()
}

// With a trim, the taught points need no more room than the curve that they're on.
pub proof fn points_fit_with_curve(
  curve: Curve,
  points: [CheckedPoint],
  limits: CheckedLimits,
  trim: Millimeters,
) {
  require every point in points { curve.has_knot_at(point.angle, point.position) }

  claim if trim != 0.0 and is_trimmed_curve_within_allowance(curve, limits, trim) {
    every point in points {
      is_trimmed_place_within_allowance(point.position, limits, trim)
    }
  } by {
    prove every point in points {
      is_trimmed_place_within_allowance(point.position, limits, trim)
    } by {
      prove curve.pose_at(point.angle).position == point.position
      stays_near_travel(curve, limits, trim, point.angle)
      trim_keeps_order(curve.pose_at(point.angle).position, point.position, trim)
    }
  }
}

// Floats that are equal may still differ, in the sign of a zero.
pub proof fn equals_are_as_near(held: F64, a: F64, b: F64) {
  require a == b, (held - a).abs() <= 1e-6
  claim (held - b).abs() <= 1e-6
}

// Removes the rounding error that `check_travel` allows.
pub fn held_inside(position: F64, limits: CheckedLimits) -> F64 {
  proved require limits.min_position - 1e-9 <= position <= limits.max_position + 1e-9

  claim limits.min_position <= result <= limits.max_position
  claim if limits.min_position <= position <= limits.max_position { result == position }
  claim (result - position).abs() <= 1e-6

  position.clamp(limits.min_position, limits.max_position)
}

// The curve has a knot at each of its extremes, so only those need comparing.
fn furthest_knot(curve: Curve, limits: CheckedLimits, trim: Millimeters) -> Overshoot {
  spec has_knot_outside =
    curve.knots.any(knot => not is_exactly_inside(knot.pose.position + trim, limits))
  proved require has_knot_outside
    or (trim != 0.0 and not is_trimmed_curve_within_allowance(curve, limits, trim))

  claim is_overshoot_of(result, curve, limits, trim)
  claim every knot in curve.knots {
    distance_outside(knot.pose.position + trim, limits) <= distance_outside(result.position, limits)
  }

  var worst = curve.knots[0]
  for index, knot in curve.knots {
    invariant any i in 0..curve.knots.size { identical(worst, curve.knots[i]) }
    invariant every i in 0..index {
      distance_outside(curve.knots[i].pose.position + trim, limits)
        <= distance_outside(worst.pose.position + trim, limits)
    }

    if distance_outside(knot.pose.position + trim, limits)
        > distance_outside(worst.pose.position + trim, limits) {
      worst = knot
    }
  }

  proof knots_rise(curve.knots)
  prove worst.angle <= curve.knots[curve.knots.size - 1].angle < 720.0
  prove if has_knot_outside { distance_outside(worst.pose.position + trim, limits) > 0.0 }
  prove if has_knot_outside { not is_exactly_inside(worst.pose.position + trim, limits) }
  prove worst.pose.position.abs() <= 1e36
  angle = if worst.angle < revolution { worst.angle } else { worst.angle - revolution }
  Overshoot { angle, position: trimmed(worst.pose.position, trim) }
}

// This is negative for a position that's inside the travel.
fn distance_outside(position: F64, limits: CheckedLimits) -> F64 {
  max(limits.min_position - position, position - limits.max_position)
}
