// Keeps the arm inside its travel. The arm is at its curve's position plus the trim, so that's what
// is judged. `check_travel` is the judge, for a new curve and for a new trim alike.
//
// A test whose name says "trimmed" adds the trim itself. "Within allowance" lets a position be
// outside by a rounding error, and "exactly inside" doesn't.

part proofs/travel

import ./curve { Curve, Shape, knots_rise }
import ./limits { CheckedLimits }
import ./piece { Piece }
import ./points { CheckedPoint }
import ./refusal { Overshoot }
import ./units { Angle, Millimeters, revolution, trim_keeps_order }

// A curve that just touches an end of the travel can seem to pass it, by a rounding error. It may
// do so by this many millimeters, and the arm is then held at that end.
const rounding_allowance = 1e-9

pub spec fn is_exactly_inside(position: F64, limits: CheckedLimits) -> Bool {
  limits.min_position <= position <= limits.max_position
}

pub spec fn is_trimmed_place_within_allowance(
  position: F64,
  limits: CheckedLimits,
  trim: Millimeters,
) -> Bool {
  limits.min_position - 1e-9 <= position + trim <= limits.max_position + 1e-9
    and (trim != 0.0 or is_exactly_inside(position + trim, limits))
}

pub spec fn is_trimmed_curve_within_allowance(
  curve: Curve,
  limits: CheckedLimits,
  trim: Millimeters,
) -> Bool {
  curve.positions_within(limits.min_position - 1e-9, limits.max_position + 1e-9, trim)
}

// A taught position is exact until a trim is added to it, so only then does it get the allowance.
fn are_trimmed_places_within_allowance(
  points: [CheckedPoint],
  limits: CheckedLimits,
  trim: Millimeters,
) -> Bool {
  claim result == every point in points {
    is_trimmed_place_within_allowance(point.position, limits, trim)
  }

  allowance = if trim == 0.0 { 0.0 } else { rounding_allowance }
  (low, high) = (limits.min_position - allowance, limits.max_position + allowance)
  points.all(point => low <= point.position + trim <= high)
}

fn is_trimmed_piece_within_allowance(
  piece: Piece,
  limits: CheckedLimits,
  trim: Millimeters,
) -> Bool {
  piece.stays_within(
    limits.min_position - rounding_allowance,
    limits.max_position + rounding_allowance,
    trim,
  )
}

// Returns true if the piece is sure to stay inside the travel, or has a knot that shows it doesn't.
// This leaves the trim out, so that the knots of a curve never depend on it.
pub fn is_clear_cut(piece: Piece, limits: CheckedLimits) -> Bool {
  claim if piece.middle() is none { result }
  claim if result
      and is_exactly_inside(piece.start.pose.position, limits)
      and is_exactly_inside(piece.end.pose.position, limits) {
    is_trimmed_piece_within_allowance(piece, limits, 0.0)
  }

  // A knot only gets half of the allowance here. With all of it, one that had used it up would
  // leave none for the control values, and its piece could be cut at every float.
  low = limits.min_position - rounding_allowance / 2.0
  high = limits.max_position + rounding_allowance / 2.0
  prove limits.min_position - 1e-9 <= low <= limits.min_position
  prove limits.max_position <= high <= limits.max_position + 1e-9
  is_trimmed_piece_within_allowance(piece, limits, 0.0)
    or not low <= piece.start.pose.position <= high
    or not low <= piece.end.pose.position <= high
}

// Returns where the arm is for a position on its curve. Adding a trim of 0 would turn -0 into 0.
pub fn trimmed(position: F64, trim: Millimeters) -> F64 {
  claim if position.is_finite() { result == position + trim }

  if trim == 0.0 { position } else { position + trim }
}

// Returns true if the overshoot is outside the travel, and is the trimmed position and the angle of
// a knot. A knot's angle may be a revolution later. With a trim, rounding can leave a control value
// outside though no knot is, and that counts too.
pub spec fn is_overshoot_of(
  overshoot: Overshoot,
  curve: Curve,
  limits: CheckedLimits,
  trim: Millimeters,
) -> Bool {
  0.0 <= overshoot.angle < 360.0
    and (not is_exactly_inside(overshoot.position, limits)
      or (trim != 0.0 and not is_trimmed_curve_within_allowance(curve, limits, trim)))
    and curve.knots.any(knot => {
      knot.pose.position + trim == overshoot.position
        and (knot.angle == overshoot.angle or knot.angle - 360.0 == overshoot.angle)
    })
}

pub spec fn is_point_outside(
  overshoot: Overshoot,
  points: [CheckedPoint],
  limits: CheckedLimits,
  trim: Millimeters,
) -> Bool {
  not is_exactly_inside(overshoot.position, limits)
    and points.any(
      point => point.angle == overshoot.angle and point.position + trim == overshoot.position
    )
}

// Fails unless the curve plus the trim stays inside the travel at every angle. The places are those
// that it was fitted to, or just the lowest and highest of them.
pub fn check_travel(
  curve: Curve,
  shape: Shape,
  places: [CheckedPoint],
  limits: CheckedLimits,
  trim: Millimeters,
) fails Overshoot {
  proved require every place in places { curve.has_knot_at(place.angle, place.position) }
  proved require every i in 0..curve.knots.size { is_clear_cut(curve.piece(i), limits) }

  claim succeeds
    == (is_trimmed_curve_within_allowance(curve, limits, trim) and every place in places {
      is_trimmed_place_within_allowance(place.position, limits, trim)
    })

  claim if fails and trim != 0.0 { not is_trimmed_curve_within_allowance(curve, limits, trim) }
  claim if fails Overshoot(overshoot) {
    is_overshoot_of(overshoot, curve, limits, trim)
      or (shape is :monotone and is_point_outside(overshoot, places, limits, trim))
  }

  // The shortcut below never changes an answer.
  claim if foreseen_overshoot(shape, places, limits, trim) is some(foreseen) {
    fails Overshoot(overshoot) and identical(overshoot, foreseen)
  }

  proof points_fit_with_curve(curve, places, limits, trim)
  if not are_trimmed_places_within_allowance(places, limits, trim) {
    fail worst_overshoot(curve, shape, places, limits, trim)
  }

  for index in 0..curve.knots.size {
    if not is_trimmed_piece_within_allowance(curve.piece(index), limits, trim) {
      proof shows_its_overshoot(curve, index, limits, trim)
      fail worst_overshoot(curve, shape, places, limits, trim)
    }
  }
}

// Returns what `check_travel` would fail with, if the places alone show it. That saves fitting a
// curve only to refuse it.
pub fn foreseen_overshoot(
  shape: Shape,
  places: [CheckedPoint],
  limits: CheckedLimits,
  trim: Millimeters,
) -> Overshoot? {
  if shape is :spline or are_trimmed_places_within_allowance(places, limits, trim) { return none }
  furthest_place_outside(places, limits, trim)
}

// A monotone curve is furthest out at a taught place, so that's the one to name, though rounding
// can put a knot beside it a little further.
fn worst_overshoot(
  curve: Curve,
  shape: Shape,
  places: [CheckedPoint],
  limits: CheckedLimits,
  trim: Millimeters,
) -> Overshoot {
  proved require has_overshoot(curve, limits, trim)

  if shape is :monotone and furthest_place_outside(places, limits, trim) is some(place) {
    return place
  }

  furthest_knot(curve, limits, trim)
}

// With a trim, rounding can leave a control value outside though no knot is.
spec fn has_overshoot(curve: Curve, limits: CheckedLimits, trim: Millimeters) -> Bool {
  curve.knots.any(knot => not is_exactly_inside(knot.pose.position + trim, limits))
    or (trim != 0.0 and not is_trimmed_curve_within_allowance(curve, limits, trim))
}

// Returns the taught place that's furthest outside the travel, if any is outside at all.
fn furthest_place_outside(
  points: [CheckedPoint],
  limits: CheckedLimits,
  trim: Millimeters,
) -> Overshoot? {
  claim (result is none)
    == every point in points { is_exactly_inside(point.position + trim, limits) }
  claim if result is some(overshoot) { is_point_outside(overshoot, points, limits, trim) }

  worst = try points.max_by(point => distance_outside(point.position + trim, limits))
  if distance_outside(worst.position + trim, limits) > 0.0 {
    return Overshoot { angle: worst.angle, position: trimmed(worst.position, trim) }
  }

  none
}

// The curve has a knot at each of its extremes, so only those need comparing.
fn furthest_knot(curve: Curve, limits: CheckedLimits, trim: Millimeters) -> Overshoot {
  spec has_knot_outside =
    curve.knots.any(knot => not is_exactly_inside(knot.pose.position + trim, limits))
  proved require has_overshoot(curve, limits, trim)

  claim is_overshoot_of(result, curve, limits, trim)
  claim every knot in curve.knots {
    distance_outside(knot.pose.position + trim, limits) <= distance_outside(result.position, limits)
  }

  var worst = curve.knots[0]
  for index, knot in curve.knots {
    invariant any i in 0..curve.knots.size { identical(worst, curve.knots[i]) }
    invariant every i in 0..index {
      distance_outside(curve.knots[i].pose.position + trim, limits)
        <= distance_outside(worst.pose.position + trim, limits)
    }

    if distance_outside(knot.pose.position + trim, limits)
        > distance_outside(worst.pose.position + trim, limits) {
      worst = knot
    }
  }

  proof knots_rise(curve.knots)
  prove worst.angle <= curve.knots[curve.knots.size - 1].angle < 720.0

  // The prover can find this step by itself, but takes a minute.
  prove every knot in curve.knots {
    position = knot.pose.position + trim
    is_exactly_inside(position, limits) or distance_outside(position, limits) > 0.0
  }

  prove if has_knot_outside { distance_outside(worst.pose.position + trim, limits) > 0.0 }
  prove if has_knot_outside { not is_exactly_inside(worst.pose.position + trim, limits) }
  prove worst.pose.position.abs() <= 1e36
  angle = if worst.angle < revolution { worst.angle } else { worst.angle - revolution }
  Overshoot { angle, position: trimmed(worst.pose.position, trim) }
}

// Returns the lowest and the highest of the points. Any trim that keeps those inside the travel
// keeps them all there.
pub fn outermost_of(points: [CheckedPoint]) -> [CheckedPoint; 2] {
  require not points.is_empty()

  claim every place in result {
    any point in points { identical(point, place) }
  }

  claim every point in points { result[0].position <= point.position <= result[1].position }

  var lowest = points[0], highest = points[0]
  for point in points {
    if point.position < lowest.position { lowest = point }
    if point.position > highest.position { highest = point }
  }

  [lowest, highest]
}

// Removes the rounding error that `check_travel` allows.
pub fn held_inside(position: F64, limits: CheckedLimits) -> F64 {
  proved require limits.min_position - 1e-9 <= position <= limits.max_position + 1e-9

  claim limits.min_position <= result <= limits.max_position
  claim if limits.min_position <= position <= limits.max_position { result == position }
  claim (result - position).abs() <= 1e-6

  position.clamp(limits.min_position, limits.max_position)
}

// This is negative for a position that's inside the travel.
fn distance_outside(position: F64, limits: CheckedLimits) -> F64 {
  max(limits.min_position - position, position - limits.max_position)
}
