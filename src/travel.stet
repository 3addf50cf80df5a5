// Keeps the arm inside its travel.

import ./curve { Curve }
import ./limits { CheckedLimits }
import ./points { CheckedPoint }
import ./refusal { Overshoot, Refusal }
import ./units { revolution }

// A curve that just touches an end of the travel can seem to pass it, by a rounding error. Between
// its taught points it may do so by this many millimeters, and the arm is then held at that end.
const rounding_allowance = 1e-9

pub spec fn is_inside_travel(curve: Curve, limits: CheckedLimits) -> Bool {
  curve.positions_within(limits.min_position - 1e-9, limits.max_position + 1e-9)
}

// Fails unless the curve that was fitted to the points stays inside the travel at every angle.
pub fn check_travel(curve: Curve, points: [CheckedPoint], limits: CheckedLimits) fails Refusal {
  claim succeeds
    == (is_inside_travel(curve, limits)
      and every point in points { limits.min_position <= point.position <= limits.max_position })

  if points.any(point => not limits.min_position <= point.position <= limits.max_position) {
    fail :overshoot(worst_overshoot(curve, limits))
  }

  (low, high) = (limits.min_position - rounding_allowance, limits.max_position + rounding_allowance)
  for index in 0..curve.knots.size {
    if not curve.piece(index).position_controls().all(control => low <= control <= high) {
      fail :overshoot(worst_overshoot(curve, limits))
    }
  }
}

// Removes the rounding error that `check_travel` allows.
pub fn held_inside(position: F64, limits: CheckedLimits) -> F64 {
  proved require limits.min_position - 1e-9 <= position <= limits.max_position + 1e-9

  claim limits.min_position <= result <= limits.max_position
  claim if limits.min_position <= position <= limits.max_position { result == position }
  claim (result - position).abs() <= 1e-6

  position.clamp(limits.min_position, limits.max_position)
}

// The curve has a knot at each of its extremes, so only those need comparing.
fn worst_overshoot(curve: Curve, limits: CheckedLimits) -> Overshoot {
  worst = curve.knots.max_by(knot => {
    max(limits.min_position - knot.pose.position, knot.pose.position - limits.max_position)
  }) else panic("a curve has a knot")

  Overshoot { angle: worst.angle % revolution, position: worst.pose.position }
}
