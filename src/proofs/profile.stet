// Why the places that a profile was fitted to answer for all that was taught.

part of profile

proof fn outermost_suffice(profile: Profile, trim: Millimeters) {
  require profile.fits(trim)

  claim profile.has_span_inside(trim)

  prove every position: Millimeters {
    if profile.spans(position) {
      is_trimmed_place_within_allowance(position, profile.limits, trim)
    }
  } by {
    trim_keeps_order(profile.outermost[0].position, position, trim)
    trim_keeps_order(profile.outermost[1].position, position, trim)
  }
}

// A curve that passes through the places, and rests among them, does all that was taught.
pub proof fn places_suffice(
  profile: Profile,
  places: [CheckedPoint],
  points: [Point],
  dwells: [Dwell],
) {
  require dwells.is_empty() or rests_among(profile.curve, places)
  require every place in places { profile.passes_through(place) }
  require are_places_of(places, points, dwells), not is_contradicted(points, dwells)

  claim every dwell in dwells { profile.dwells_in(dwell) } by {
    if wrap_angle(dwell.start_angle) is some(start) and wrap_angle(dwell.end_angle) is some(end) {
      neighbors_rest(profile.curve, places, start, end, dwell.position)
    }
  }

  claim every point in points { profile.honors(point, dwells) }
}
