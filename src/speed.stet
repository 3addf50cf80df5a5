// Finds how fast the shaft may turn.

import ./curve { Curve }
import ./limits { CheckedLimits }
import ./motion { Motion, Rpm, degrees_per_second_per_rpm, motion_at }
import ./piece { Pose }
import ./units { Angle, max_magnitude }

// Returns the fastest steady speed at which the arm keeps to its limits all the way around.
pub fn fastest_rpm(curve: Curve, limits: CheckedLimits) -> Rpm {
  claim result > 0.0
  claim every angle: Angle, rpm: Rpm {
    if rpm.abs() <= result { keeps_to(motion_at(curve.pose_at(angle), rpm), limits) }
  }

  // It isn't needlessly slow. Unless it's the top speed of all, it takes one of the curve's control
  // values to within about a billionth of a limit.
  claim result == 1e9
    or (any i in 0..curve.knots.size {
      curve.piece(i).slope_controls().any(slope => nears_speed_limit(slope, result, limits))
    })
    or (any i in 0..curve.knots.size {
      curve.piece(i).bend_controls().any(bend => nears_acceleration_limit(bend, result, limits))
    })

  rpm_for(peaks_of(curve), limits)
}

spec fn nears_speed_limit(slope: F64, rpm: F64, limits: CheckedLimits) -> Bool {
  slope.abs() * 6.0 * rpm >= (1.0 - 1.001e-9) * limits.max_speed
}

spec fn nears_acceleration_limit(bend: F64, rpm: F64, limits: CheckedLimits) -> Bool {
  bend.abs() * 36.0 * rpm * rpm >= (1.0 - 2.002e-9) * limits.max_acceleration
}

pub spec fn keeps_to(motion: Motion, limits: CheckedLimits) -> Bool {
  motion.speed.abs() <= limits.max_speed and motion.acceleration.abs() <= limits.max_acceleration
}

// The largest slope and bend of a curve, in either direction.
data Peaks { slope: Peak, bend: Peak }

type Peak = F64 where negligible <= it <= 1e37

// Peaks start from here, so that a flat curve doesn't divide by zero. It's too small to matter at
// any allowed speed.
const negligible = 1e-30

fn peaks_of(curve: Curve) -> Peaks {
  claim curve.slopes_within(result.slope) and curve.bends_within(result.bend)
  claim result.slope == negligible or any i in 0..curve.knots.size {
    curve.piece(i).slope_controls().any(control => control.abs() == result.slope)
  }

  claim result.bend == negligible or any i in 0..curve.knots.size {
    curve.piece(i).bend_controls().any(control => control.abs() == result.bend)
  }

  var slope: Peak = negligible, bend: Peak = negligible
  for index in 0..curve.knots.size {
    invariant every i in 0..index {
      curve.piece(i).slope_controls().all(control => control.abs() <= slope)
    }

    // The same goes for the bends of the pieces so far.
    invariant every i in 0..index {
      curve.piece(i).bend_controls().all(control => control.abs() <= bend)
    }

    piece = curve.piece(index)
    for control in piece.slope_controls() { slope = max(slope, control.abs()) }
    for control in piece.bend_controls() { bend = max(bend, control.abs()) }
  }

  Peaks { slope, bend }
}

// This leaves room for rounding, so that a limit isn't broken even in its last digit.
const margin = 1.0 - 1e-9

// The arm's speed grows with the shaft's, and its acceleration with the square of that.
fn rpm_for(peaks: Peaks, limits: CheckedLimits) -> F64 {
  claim 0.0 < result <= max_magnitude
  claim every pose: Pose, rpm: Rpm {
    if pose.slope.abs() <= peaks.slope and pose.bend.abs() <= peaks.bend and rpm.abs() <= result {
      keeps_to(motion_at(pose, rpm), limits)
    }
  }

  claim result == 1e9
    or (peaks.slope > negligible and nears_speed_limit(peaks.slope, result, limits))
    or (peaks.bend > negligible and nears_acceleration_limit(peaks.bend, result, limits))

  by_speed = limits.max_speed / peaks.slope
  by_acceleration = (limits.max_acceleration / peaks.bend).sqrt()
  min(min(by_speed, by_acceleration) * margin / degrees_per_second_per_rpm, max_magnitude)
}
