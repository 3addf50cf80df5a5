// Makes the curve that the arm follows, from the places that it was taught.

import ./curve { Curve, Shape }
import ./dwells { Dwell }
import ./extremes { cut_at_extremes }
import ./limits { CheckedLimits }
import ./monotone
import ./points { CheckedPoint, is_spaced }
import ./rest { cuts_rest, rests_among }
import ./smooth { cubics_can_be_cut, cuts_are_cubics, fitting_factor, is_smooth, steepness_of }
import ./spline
import ./travel { is_clear_cut }

// A spline would swing past a dwell, and couldn't stand still in one.
pub fn shape_for(dwells: [Dwell]) -> Shape {
  if dwells.is_empty() { :spline } else { :monotone }
}

// Returns the curve through places that are in shaft order, with all the knots that it takes to
// judge its travel and its speed. It's inline to keep down the stack that teaching needs.
pub inline fn curve_through(places: [CheckedPoint], shape: Shape, limits: CheckedLimits) -> Curve {
  require not places.is_empty()
  proved require is_spaced(places)

  claim is_smooth(result, places)
  claim every place in places { result.has_knot_at(place.angle, place.position) }
  claim every i in 0..result.knots.size { is_clear_cut(result.piece(i), limits) }
  claim if shape is :monotone { rests_among(result, places) }
  claim never panics
  claim terminates

  fitted = match shape {
    :spline => spline.fit(places)
    :monotone => monotone.fit(places)
  }

  proof cubics_can_be_cut(fitted, fitting_factor * steepness_of(places))
  curve = cut_at_extremes(fitted, limits)
  proof cuts_are_cubics(fitted, curve, fitting_factor * steepness_of(places))
  prove if shape is :monotone { rests_among(curve, places) } by { cuts_rest(fitted, curve, places) }
  curve
}
