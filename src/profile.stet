// What a cam keeps of a curve that it has accepted.

part proofs/profile

import ./curve { Curve, Shape }
import ./dwells { Dwell, are_places_of, is_contradicted }
import ./fitting { curve_through }
import ./limits { CheckedLimits }
import ./motion { Rpm }
import ./points { CheckedPoint, Point, is_spaced, stands_for }
import ./refusal { Overshoot }
import ./rest { neighbors_rest, rests_among, stands_still }
import ./smooth { is_smooth }
import ./speed { fastest_rpm }
import ./travel {
  check_travel, foreseen_overshoot, is_clear_cut, is_trimmed_curve_within_allowance,
  is_trimmed_place_within_allowance, outermost_of, points_fit_with_curve,
}
import ./units { Millimeters, trim_keeps_order, wrap_angle }

// A curve, the limits that it was accepted for, and how fast it can run within them. Nothing here
// includes the trim or depends on it, so trims can't pile up.
pub type Profile {
  pub readonly curve: Curve,
  shape: Shape,
  pub readonly limits: CheckedLimits,
  pub readonly max_rpm: Rpm,
  // The lowest and highest of the taught places, which a later trim is judged by.
  pub readonly outermost: [CheckedPoint; 2],
}
  claim @max_rpm == fastest_rpm(@curve, @limits)
  claim every place in @outermost { @curve.has_knot_at(place.angle, place.position) }
  claim every i in 0..@curve.knots.size { is_clear_cut(@curve.piece(i), @limits) }

// Fits a curve through places that are in shaft order, and fails unless it stays inside the travel
// with the trim added. It's inline to keep down the stack that teaching needs.
pub inline fn Profile.new(
  places: [CheckedPoint],
  shape: Shape,
  limits: CheckedLimits,
  trim: Millimeters,
) -> Profile fails Overshoot {
  require not places.is_empty()
  proved require is_spaced(places)

  claim if succeeds { result.fits(trim) and result.has_span_inside(trim) }
  claim if succeeds {
    every place in places { result.passes_through(place) }
  }

  claim if succeeds { is_smooth(result.curve, places) }
  claim if succeeds and shape is :monotone { rests_among(result.curve, places) }

  // This is for a refusal that's foreseen, whose curve is never fitted.
  proof points_fit_with_curve(curve_through(places, shape, limits), places, limits, trim)
  if foreseen_overshoot(shape, places, limits, trim) is some(overshoot) { fail overshoot }
  curve = curve_through(places, shape, limits)
  check_travel(curve, shape, places, limits, trim)

  max_rpm = fastest_rpm(curve, limits)
  profile = Profile { curve, shape, limits, max_rpm, outermost: outermost_of(places) }
  proof outermost_suffice(profile, trim)
  profile
}

// Fails as teaching this curve under the trim would.
pub fn Profile.check_trim(self, trim: Millimeters) fails Overshoot {
  claim succeeds == @fits(trim)
  claim if succeeds { @has_span_inside(trim) }

  check_travel(@curve, @shape, @outermost, @limits, trim)
  proof outermost_suffice(self, trim)
}

// Returns true if the arm stays inside its travel with this trim.
pub spec fn Profile.fits(self, trim: Millimeters) -> Bool {
  is_trimmed_curve_within_allowance(@curve, @limits, trim) and every place in @outermost {
    is_trimmed_place_within_allowance(place.position, @limits, trim)
  }
}

// Returns true if a position is from the lowest that was taught to the highest.
spec fn Profile.spans(self, position: F64) -> Bool {
  @outermost[0].position <= position <= @outermost[1].position
}

pub spec fn Profile.has_span_inside(self, trim: Millimeters) -> Bool {
  every position: Millimeters {
    if @spans(position) { is_trimmed_place_within_allowance(position, @limits, trim) }
  }
}

pub spec fn Profile.passes_through(self, point: CheckedPoint) -> Bool {
  @curve.pose_at(point.angle).position == point.position and @spans(point.position)
}

pub spec fn Profile.dwells_in(self, dwell: Dwell) -> Bool {
  wrap_angle(dwell.start_angle) is some(start)
    and wrap_angle(dwell.end_angle) is some(end)
    and stands_still(@curve, start, end, dwell.position)
    and @spans(dwell.position)
}

pub spec fn Profile.honors(self, point: Point, dwells: [Dwell]) -> Bool {
  dwells.any(dwell => dwell.reaches(point.angle) and dwell.position == point.position)
    or any kept: CheckedPoint { stands_for(kept, point) and @passes_through(kept) }
}
