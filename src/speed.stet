// Finds how fast the shaft may turn.

import ./curve { Curve }
import ./limits { CheckedLimits }
import ./motion { Rpm, degrees_per_second_per_rpm }
import ./units { max_magnitude }

// Returns the fastest steady speed at which the arm keeps to its limits all the way around.
pub fn fastest_rpm(curve: Curve, limits: CheckedLimits) -> Rpm { rpm_for(peaks_of(curve), limits) }

// The largest slope and bend of a curve, in either direction.
data Peaks { slope: Peak, bend: Peak }

type Peak = F64 where negligible <= it <= 1e37

// Peaks start from here, so that a flat curve doesn't divide by zero. It's too small to matter at
// any allowed speed.
const negligible = 1e-30

fn peaks_of(curve: Curve) -> Peaks {
  var slope: Peak = negligible, bend: Peak = negligible
  for index in 0..curve.knots.size {
    piece = curve.piece(index)
    for control in piece.slope_controls() { slope = max(slope, control.abs()) }
    for control in piece.bend_controls() { bend = max(bend, control.abs()) }
  }

  Peaks { slope, bend }
}

// This leaves room for rounding, so that a limit isn't broken even in its last digit.
const margin = 1.0 - 1e-9

// The arm's speed grows with the shaft's, and its acceleration with the square of that.
fn rpm_for(peaks: Peaks, limits: CheckedLimits) -> F64 {
  claim 0.0 < result <= max_magnitude

  by_speed = limits.max_speed / peaks.slope
  by_acceleration = (limits.max_acceleration / peaks.bend).sqrt()
  min(min(by_speed, by_acceleration) * margin / degrees_per_second_per_rpm, max_magnitude)
}
