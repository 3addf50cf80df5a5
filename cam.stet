// An electronic cam for a labeling machine, for firmware in C to call. Angles are in degrees, the
// shaft's speed is in revolutions per minute, and the arm moves in millimeters and seconds.

must not panic

import ./src/dwells { Dwell, has_overlap, is_contradicted, is_first_bad, overlap, places_of }
import ./src/fitting { curve_through, shape_for }
import ./src/gaps {
  are_one_or_apart, check_gaps, has_close_pair, is_lowest_close_pair, taught_points_are_apart,
}
import ./src/limits { Limits }
import ./src/motion { Motion, Rpm, motion_at }
import ./src/points { CheckedPoint, Point, are_valid, in_shaft_order, stands_for }
import ./src/profile { Profile, places_suffice }
import ./src/refusal { Refusal, TrimRefusal }
import ./src/smooth { is_smooth }
import ./src/speed { fastest_rpm, keeps_to }
import ./src/travel {
  equals_are_as_near, held_inside, is_overshoot_of, is_point_outside,
  is_trimmed_curve_within_allowance, outermost_of, stays_near_travel, trimmed,
}
import ./src/units { Millimeters, wrap_angle }

// The bytes of heap that a cam needs, for each point of the longest list that it's taught. It
// covers the curve in use and a new one, but not what the allocator itself adds or wastes.
export const heap_per_point = 400

// A cam that's ever taught a dwell needs this many instead, for each point of its largest list.
export const heap_per_point_with_dwells = 1100

// It also needs this many for each dwell of that list.
export const heap_per_dwell = 2200

// The curve that the arm follows, once one has been accepted, and the trim that's added to it.
pub type Cam { profile: Profile? = none, pad_trim: Millimeters = 0.0 }
  claim if @profile is some(profile) { profile.fits(@pad_trim) }
  // Every taught position, plus the trim, is inside the travel. With a trim of 0, that's exact.
  claim if @profile is some(profile) { profile.has_span_inside(@pad_trim) }

// Why a cam can't say where the arm should be.
pub type Fault =
  // No curve has been accepted yet.
  | not_taught
  // The shaft's angle isn't finite.
  | bad_angle
  // The shaft's speed isn't finite, or is beyond `max_magnitude`.
  | bad_rpm

// Makes a cam that has no curve yet, and a trim of 0.
export fn Cam.new() -> Cam {
  claim result.trim() == 0.0 and result.max_rpm() is none

  Cam {}
}

// Fits a curve through the points, which may be in any order, puts it in use, and returns its
// `max_rpm`. If it's refused, the previous curve stays in use, with its own limits and speed. The
// points are given without the trim. That stays in force, and is added when the travel is checked.
export fn Cam.teach(edit self, points: [Point], limits: Limits) -> F64 fails Refusal {
  // All of the claims of `teach_with_dwells` hold here too, by `teaches_alike` in proved.stet.
  // These say what else is true without dwells.

  claim if succeeds { limits.is_valid() and are_valid(points) }

  // The curve is the spline through the points.
  claim if succeeds and @profile is some(profile) {
    identical(profile.curve, curve_through(in_shaft_order(points), :spline, limits.checked()))
  }

  // The arm never follows a curve with a repeat that the least gap could have caught.
  claim if succeeds {
    every a in points {
      every b in points { are_one_or_apart(a, b, limits.least_gap) }
    }
  }

  // A pair that's too close is two of the points.
  claim if fails :too_close(pair) {
    points.any(point => wrap_angle(point.angle) == pair.first_angle)
      and points.any(point => wrap_angle(point.angle) == pair.second_angle)
  }

  claim never panics
  claim terminates

  max_rpm = @teach_with_dwells(points, [], limits)
  proof taught_points_are_apart(points, in_shaft_order(points), limits.checked_least_gap())
  max_rpm
}

// Does what `teach` does, and also holds the arm still in each dwell. They may be in any order, and
// one is enough, with no points. If there's any, the arm moves one way only from each point or
// dwell to the next.
export fn Cam.teach_with_dwells(edit self, points: [Point], dwells: [Dwell], limits: Limits) -> F64
    fails Refusal {
  spec is_empty = points.is_empty() and dwells.is_empty()
  spec has_good_points = limits.is_valid() and every point in points { point.is_valid() }
  spec has_good_numbers = has_good_points and every dwell in dwells { dwell.is_valid() }
  spec is_consistent = not is_empty
    and has_good_numbers
    and not has_overlap(dwells)
    and not is_contradicted(points, dwells)

  // A refused curve changes nothing, and no curve changes the trim.
  claim if fails { identical(self, old self) }
  claim identical(@trim(), (old self).trim())

  // An accepted one is held to the caller's own limits, and to the speed that the caller is told.
  claim if succeeds {
    @profile is some(profile)
      and profile.limits.min_position == limits.min_position
      and profile.limits.max_position == limits.max_position
      and profile.limits.max_speed == limits.max_speed
      and profile.limits.max_acceleration == limits.max_acceleration
      and profile.max_rpm == result
  }

  claim if succeeds { result > 0.0 and @max_rpm() == result }

  // The arm stands exactly still throughout each dwell.
  claim if succeeds and @profile is some(profile) {
    every dwell in dwells { profile.dwells_in(dwell) }
  }

  // It goes exactly to each taught position, or is dwelling there.
  claim if succeeds and @profile is some(profile) {
    every point in points { profile.honors(point, dwells) }
  }

  // Only taught positions are kept to judge a later trim by.
  claim if succeeds and @profile is some(profile) {
    identical(profile.outermost, outermost_of(places_of(points, dwells)))
  }

  // The arm doesn't jolt, at the ends of a dwell or anywhere else.
  claim if succeeds and @profile is some(profile) {
    is_smooth(profile.curve, places_of(points, dwells))
  }

  // The least gap has no say in the curve or the speed that a list gets.
  claim if succeeds and @profile is some(profile) {
    without_gap = Limits { ..limits, least_gap: 0.0 }.checked()
    curve = curve_through(places_of(points, dwells), shape_for(dwells), without_gap)
    identical(profile.curve, curve) and result == fastest_rpm(curve, without_gap)
  }

  // Each reason is given exactly when it applies and no earlier one does.
  claim (fails :bad_least_gap) == (limits.has_valid_arm() and not limits.is_valid())
  claim (fails :no_points) == (limits.is_valid() and is_empty)
  claim (fails :bad_point(_)) == (limits.is_valid() and not has_good_points)
  claim (fails :bad_dwell(_)) == (has_good_points and not has_good_numbers)
  claim (fails :overlapping_dwells(_)) == (has_good_numbers and has_overlap(dwells))
  claim (fails :conflicting_points(_))
    == (has_good_numbers and not has_overlap(dwells) and is_contradicted(points, dwells))
  claim (fails :too_close(_))
    == (is_consistent and has_close_pair(places_of(points, dwells), limits.least_gap))
  claim if succeeds { is_consistent }
  claim if fails and is_consistent { fails :too_close(_) or fails :overshoot(_) }

  // What a refusal names is at fault.
  claim if fails :bad_dwell(index) { is_first_bad(dwells, index) }
  claim if fails :overlapping_dwells(pair) { overlap(dwells, pair.first_index, pair.second_index) }
  claim if fails :too_close(pair) {
    is_lowest_close_pair(pair, places_of(points, dwells), limits.least_gap)
  }

  claim if fails :overshoot(overshoot) {
    (places, shape, checked) = (places_of(points, dwells), shape_for(dwells), limits.checked())
    (shape is :monotone and is_point_outside(overshoot, places, checked, @pad_trim))
      or is_overshoot_of(overshoot, curve_through(places, shape, checked), checked, @pad_trim)
  }

  // With a trim, no part of the curve is refused for what counts as rounding.
  claim if fails :overshoot(_) and @pad_trim != 0.0 {
    checked = limits.checked()
    if curve_through(places_of(points, dwells), shape_for(dwells), checked) returns curve {
      not is_trimmed_curve_within_allowance(curve, checked, @pad_trim)
    }
  }

  claim never panics
  claim terminates

  checked_limits = limits.checked()
  least_gap = limits.checked_least_gap()
  places = places_of(points, dwells)
  prove identical(places, places_of(points, dwells))  // So the claims are about this very list.
  check_gaps(places, least_gap)

  accepted = Profile(places, shape_for(dwells), checked_limits, @pad_trim) catch place {
    fail :overshoot(place)
  }

  max_rpm = accepted.max_rpm
  proof places_suffice(accepted, places, points, dwells)
  @profile = accepted
  max_rpm
}

// Returns the recommended shaft speed, which is the fastest that the arm can follow, forward or
// backward. It's `max_magnitude` if the arm never moves, and none until a curve has been accepted.
export fn Cam.max_rpm(self) -> F64? { @profile?.max_rpm }

// Replaces the trim, in mm, which is added to the arm's position at every angle, on this curve and
// on any that's taught later. It takes over at once. If it's refused, the previous trim stays.
export fn Cam.set_trim(edit self, trim: F64) fails TrimRefusal {
  // An accepted trim replaces the one before and changes nothing else. A refused one changes
  // nothing.
  claim if succeeds { identical(@trim(), trim) } else { identical(self, old self) }
  claim identical(@profile, old @profile)

  // A trim that's in range is only refused if the curve in use doesn't fit, at a place that's
  // named.
  claim (fails :bad_trim) == not -1e9 <= trim <= 1e9
  claim (fails :overshoot(_))
    == (-1e9 <= trim <= 1e9 and @profile is some(profile) and not profile.fits(trim))
  claim if fails :overshoot(overshoot) and @profile is some(profile) {
    is_point_outside(overshoot, profile.outermost, profile.limits, trim)
      or is_overshoot_of(overshoot, profile.curve, profile.limits, trim)
  }

  // Only a trim of 0 can be refused for what counts as rounding.
  claim if fails :overshoot(_) and trim != 0.0 and @profile is some(profile) {
    not is_trimmed_curve_within_allowance(profile.curve, profile.limits, trim)
  }

  claim never panics
  claim never allocates
  claim never frees
  claim terminates

  checked_trim = Millimeters.of(trim) else fail :bad_trim
  if @profile is some(profile) {
    profile.check_trim(checked_trim) catch place { fail :overshoot(place) }
  }

  @pad_trim = checked_trim
}

// Returns the trim that's in force, in mm.
export fn Cam.trim(self) -> F64 { @pad_trim }

// Returns the arm's motion when the shaft is at `angle`, on any revolution, and turns steadily at
// `rpm`, which is negative if it runs backward. Above `max_rpm`, that motion may break a limit.
// The position includes the trim.
export fn Cam.follow(self, angle: F64, rpm: F64) -> Motion fails Fault {
  // The arm is never sent outside its travel, whatever the shaft does.
  claim if succeeds and @profile is some(profile) {
    profile.limits.min_position <= result.position <= profile.limits.max_position
  }

  // It's exactly on the curve plus the trim wherever that's inside the travel, and elsewhere it's
  // off by no more than a rounding error.
  claim if succeeds and @profile is some(profile) and wrap_angle(angle) is some(wrapped) {
    position = profile.curve.pose_at(wrapped).position + @trim()
    is_in = profile.limits.min_position <= position <= profile.limits.max_position
    if is_in { result.position == position } else { (result.position - position).abs() <= 1e-6 }
  }

  // Its speed and acceleration are the curve's slope and bend there, in seconds. One rpm is 360
  // degrees in 60 seconds.
  claim if succeeds and @profile is some(profile) and wrap_angle(angle) is some(wrapped) {
    (pose, degrees_per_second) = (profile.curve.pose_at(wrapped), 6.0 * rpm)
    result.speed == pose.slope * degrees_per_second
      and result.acceleration == pose.bend * degrees_per_second * degrees_per_second
  }

  claim if succeeds { result.speed.is_finite() and result.acceleration.is_finite() }

  // Up to the recommended speed, in either direction, no other limit is broken.
  claim if succeeds and @profile is some(profile) and rpm.abs() <= profile.max_rpm {
    result.speed.abs() <= profile.limits.max_speed
      and result.acceleration.abs() <= profile.limits.max_acceleration
  }

  claim succeeds == (@profile is not none and wrap_angle(angle) is not none and rpm.abs() <= 1e9)
  claim never panics
  claim never allocates
  claim never frees
  claim terminates

  profile = @profile else fail :not_taught
  shaft_angle = wrap_angle(angle) else fail :bad_angle
  shaft_rpm = Rpm.of(rpm) else fail :bad_rpm

  motion = motion_at(profile.curve.pose_at(shaft_angle), shaft_rpm)
  proof stays_near_travel(profile.curve, profile.limits, @pad_trim, shaft_angle)
  prove if rpm.abs() <= profile.max_rpm { keeps_to(motion, profile.limits) }
  wanted = trimmed(motion.position, @pad_trim)
  held = held_inside(wanted, profile.limits)
  proof equals_are_as_near(held, wanted, motion.position + @pad_trim)
  Motion { ..motion, position: held }
}
