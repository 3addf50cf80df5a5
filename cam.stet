// An electronic cam for a labeling machine, for firmware in C to call. Angles are in degrees, the
// shaft's speed is in revolutions per minute, and the arm moves in millimeters and seconds.

must only panic explicitly

import ./src/curve { Curve }
import ./src/extremes { cut_at_extremes }
import ./src/limits { CheckedLimits, Limits }
import ./src/motion { Motion, Rpm, motion_at }
import ./src/points { Point, in_shaft_order }
import ./src/refusal { Refusal }
import ./src/speed { fastest_rpm }
import ./src/spline
import ./src/travel { check_travel, held_inside }
import ./src/units { wrap_angle }

// The curve that the arm follows, once one has been accepted.
pub type Cam { profile: Profile? = none }

// A curve, the limits that it was accepted for, and how fast it can run within them.
type Profile { curve: Curve, limits: CheckedLimits, max_rpm: Rpm }

// Why a cam can't say where the arm should be.
pub type Fault =
  // No curve has been accepted yet.
  | not_taught
  // The shaft's angle isn't finite.
  | bad_angle
  // The shaft's speed isn't finite, or is beyond `max_magnitude`.
  | bad_rpm

// Makes a cam that has no curve yet.
export fn Cam.new() -> Cam { Cam {} }

// Fits a curve through the points, which may be in any order, puts it in use, and returns its
// `max_rpm`. If it's refused, the previous curve stays in use, with its own limits and speed.
export fn Cam.teach(edit self, points: [Point], limits: Limits) -> F64 fails Refusal {
  checked_limits = limits.checked()
  ordered = in_shaft_order(points)
  curve = cut_at_extremes(spline.fit(ordered))
  check_travel(curve, ordered, checked_limits)

  max_rpm = fastest_rpm(curve, checked_limits)
  @profile = Profile { curve, limits: checked_limits, max_rpm }
  max_rpm
}

// Returns the recommended shaft speed, which is the fastest that the arm can follow, forward or
// backward. It's `max_magnitude` if the arm never moves, and none until a curve has been accepted.
export fn Cam.max_rpm(self) -> F64? { @profile?.max_rpm }

// Returns the arm's motion when the shaft is at `angle`, on any revolution, and turns steadily at
// `rpm`, which is negative if it runs backward. Above `max_rpm`, that motion may break a limit.
export fn Cam.follow(self, angle: F64, rpm: F64) -> Motion fails Fault {
  claim never panics
  claim never allocates
  claim never frees
  claim terminates

  profile = @profile else fail :not_taught
  shaft_angle = wrap_angle(angle) else fail :bad_angle
  shaft_rpm = Rpm.of(rpm) else fail :bad_rpm

  motion = motion_at(profile.curve.pose_at(shaft_angle), shaft_rpm)
  Motion { ..motion, position: held_inside(motion.position, profile.limits) }
}
