// Why it's enough to compare a dwell with the next one, and a point with the dwells around it.
//
// Nearly all of this is about the order of angles around the shaft. Only `gap_nests` has to reason
// about rounding.

part of dwells

// What lies between two angles that count as one counts as one with each.
proof fn gap_nests(from: Angle, angle: Angle, to: Angle) {
  claim if is_just_before(from, to) and is_on_arc(angle, from, to) {
    is_just_before(from, angle) and is_just_before(angle, to)
  }
}

spec fn CheckedDwell.has_in_reach(self, angle: F64) -> Bool { is_within_reach(angle, @start, @end) }

// A dwell that reaches an angle reaches all that the shaft meets on its way there from the start,
// unless the angle is just before that.
proof fn reaches_between(dwell: CheckedDwell, between: Angle, angle: Angle) {
  require dwell.has_in_reach(angle), is_on_arc(between, dwell.start, angle)

  claim dwell.has_in_reach(between) or is_just_before(angle, dwell.start)

  gap_nests(dwell.start, between, angle)
  gap_nests(dwell.end, between, angle)
  gap_nests(angle, dwell.start, dwell.end)
}

spec fn is_in_order(dwells: [CheckedDwell]) -> Bool {
  every j in 0..dwells.size {
    every i in 0..j { dwells[i].start <= dwells[j].start }
  }
}

spec fn are_apart(dwells: [CheckedDwell]) -> Bool {
  every i in 0..dwells.size {
    every j in 0..dwells.size { i == j or not dwells[i].has_in_reach(dwells[j].start) }
  }
}

spec fn clears_next(dwells: [CheckedDwell], i: Int) -> Bool {
  require 0 <= i < dwells.size

  not dwells[i].has_in_reach(dwells[if i + 1 == dwells.size { 0 } else { i + 1 }].start)
}

proof fn all_are_apart(dwells: [CheckedDwell]) {
  require is_in_order(dwells), every i in 0..dwells.size { clears_next(dwells, i) }

  claim are_apart(dwells)

  // A dwell that reached a later start would reach the next one first, and one that reached a start
  // just before its own would be reached from there.
  prove every i in 0..dwells.size {
    every j in 0..dwells.size { i == j or not dwells[i].has_in_reach(dwells[j].start) }
  } by {
    if i != j and dwells[i].has_in_reach(dwells[j].start) {
      spec after_i = dwells[if i + 1 == dwells.size { 0 } else { i + 1 }].start
      spec after_j = dwells[if j + 1 == dwells.size { 0 } else { j + 1 }].start
      reaches_between(dwells[i], after_i, dwells[j].start)
      gap_nests(dwells[j].start, after_j, dwells[i].start)
    }
  }
}

// If an angle is from one dwell's start up to the next one's, no third dwell reaches it.
proof fn others_are_clear(angle: Angle, dwells: [CheckedDwell], before: Size) {
  require is_in_order(dwells), are_apart(dwells), before < dwells.size

  spec after = if before + 1 == dwells.size { 0 } else { before + 1 }

  require if after == 0 {
    dwells[before].start <= angle or angle < dwells[0].start
  } else {
    dwells[before].start <= angle < dwells[after].start
  }

  claim every i, dwell in dwells {
    if dwell.has_in_reach(angle) { i == before or i == after }
  } by {
    if i != before and i != after {
      // It would have to get past the start of one of those two, and dwells that are apart don't.
      prove not dwell.has_in_reach(dwells[before].start)
        and not dwells[after].has_in_reach(dwell.start)
      reaches_between(dwell, dwells[before].start, angle)
      gap_nests(angle, dwells[after].start, dwell.start)
    }
  }
}

// From the checked dwells back to those that were taught

spec fn CheckedDwell.is_from(self, taught: [Dwell]) -> Bool {
  @index < taught.size
    and identical(wrap_angle(taught[@index].start_angle), some(@start))
    and identical(wrap_angle(taught[@index].end_angle), some(@end))
    and identical(taught[@index].position, @position)
}

spec fn are_same_dwells(dwells: [CheckedDwell], taught: [Dwell]) -> Bool {
  dwells.size == taught.size
    and (every dwell in dwells { dwell.is_from(taught) })
    and (every i in 0..taught.size {
      any dwell in dwells { dwell.index == i }
    })
    and every i in 0..dwells.size {
      every j in 0..dwells.size { i == j or dwells[i].index != dwells[j].index }
    }
}

// Returns true if one dwell reaches the start of another, and the pair has their indexes.
spec fn names(pair: Overlap, dwells: [CheckedDwell], i: Int, j: Int) -> Bool {
  require 0 <= i < dwells.size, 0 <= j < dwells.size

  i != j
    and dwells[i].has_in_reach(dwells[j].start)
    and pair.first_index == min(dwells[i].index, dwells[j].index)
    and pair.second_index == max(dwells[i].index, dwells[j].index)
}

proof fn overlaps_agree(dwells: [CheckedDwell], taught: [Dwell]) {
  require are_same_dwells(dwells, taught)

  claim every a in dwells {
    every b in dwells {
      a.has_in_reach(b.start) == taught[a.index].reaches(taught[b.index].start_angle)
    }
  }

  claim if are_apart(dwells) { not has_overlap(taught) }
}

spec fn is_outside(point: CheckedPoint, dwells: [CheckedDwell]) -> Bool {
  every dwell in dwells { not dwell.has_in_reach(point.angle) }
}

spec fn agrees(point: CheckedPoint, dwells: [CheckedDwell]) -> Bool {
  every dwell in dwells {
    if dwell.has_in_reach(point.angle) { dwell.position == point.position }
  }
}

spec fn are_same_points(points: [CheckedPoint], taught: [Point]) -> Bool {
  (every point in taught { points.any(checked => is_checked(point, checked)) })
    and every checked in points { taught.any(point => is_checked(point, checked)) }
}

// A checked point is inside the same dwells as the point that was taught.
proof fn reaches_agree(
  point: Point,
  checked: CheckedPoint,
  taught: [Dwell],
  dwells: [CheckedDwell],
) {
  require is_checked(point, checked), are_same_dwells(dwells, taught)

  claim if not is_outside(checked, dwells) { taught.any(dwell => dwell.reaches(point.angle)) }
  claim if is_outside(checked, dwells) { not taught.any(dwell => dwell.reaches(point.angle)) }
  claim if agrees(checked, dwells) { not contradicts_a_dwell(point, taught) }
  claim if not agrees(checked, dwells) { contradicts_a_dwell(point, taught) }
}

proof fn conflicts_agree(
  taught_points: [Point],
  taught_dwells: [Dwell],
  points: [CheckedPoint],
  dwells: [CheckedDwell],
) {
  require are_same_dwells(dwells, taught_dwells), are_same_points(points, taught_points)

  claim has_conflict(points) == has_repeat_conflict(taught_points)
  claim (every point in points { agrees(point, dwells) })
    == not taught_points.any(point => contradicts_a_dwell(point, taught_dwells))
  claim every point in taught_points {
    taught_dwells.any(dwell => dwell.reaches(point.angle))
      or points.any(checked => is_checked(point, checked) and is_outside(checked, dwells))
  }

  prove every point in taught_points {
    every checked in points {
      if is_checked(point, checked) {
        agrees(checked, dwells) == not contradicts_a_dwell(point, taught_dwells)
          and (is_outside(checked, dwells)
            or taught_dwells.any(dwell => dwell.reaches(point.angle)))
      }
    }
  }
}

proof fn places_were_taught(
  places: [CheckedPoint],
  outside: [CheckedPoint],
  dwells: [CheckedDwell],
  taught_points: [Point],
  taught_dwells: [Dwell],
) {
  require are_same_dwells(dwells, taught_dwells),
    every place in places { is_place(place, outside, dwells) }
  require every kept in outside {
    is_outside(kept, dwells) and taught_points.any(point => is_checked(point, kept))
  }

  claim every place in places { was_taught(place, taught_points, taught_dwells) } by {
    if taught_points.first_where(point => is_checked(point, place)) is some(point) {
      reaches_agree(point, place, taught_dwells, dwells)
    }
  }
}

// The dwells' ends among the points

spec fn has_place(places: [CheckedPoint], angle: F64, position: F64) -> Bool {
  places.any(place => identical(place.angle, angle) and identical(place.position, position))
}

spec fn has_ends(places: [CheckedPoint], dwell: CheckedDwell) -> Bool {
  has_place(places, dwell.start, dwell.position) and has_place(places, dwell.end, dwell.position)
}

spec fn is_end_of(place: CheckedPoint, dwell: CheckedDwell) -> Bool {
  (identical(place.angle, dwell.start) or identical(place.angle, dwell.end))
    and place.position == dwell.position
}

spec fn is_place(place: CheckedPoint, outside: [CheckedPoint], dwells: [CheckedDwell]) -> Bool {
  outside.any(point => identical(point, place)) or dwells.any(dwell => is_end_of(place, dwell))
}

// Returns true if the only places that a dwell reaches are its own ends.
spec fn is_empty_among(dwell: CheckedDwell, places: [CheckedPoint]) -> Bool {
  every place in places {
    if dwell.has_in_reach(place.angle) { is_end_of(place, dwell) }
  }
}

proof fn ends_are_apart(a: CheckedDwell, b: CheckedDwell) {
  require not a.has_in_reach(b.start), not b.has_in_reach(a.start)

  claim not a.has_in_reach(b.end)
}

proof fn dwells_are_empty(places: [CheckedPoint], outside: [CheckedPoint], dwells: [CheckedDwell]) {
  require are_apart(dwells), not has_conflict(outside)
  require every point in outside { is_outside(point, dwells) }
  require every place in places { is_place(place, outside, dwells) }

  claim every dwell in dwells { is_empty_among(dwell, places) }
  claim not has_conflict(places)

  prove every i, a in dwells {
    every j, b in dwells { i == j or not a.has_in_reach(b.end) }
  } by {
    if i != j { ends_are_apart(a, b) }
  }

  prove every dwell in dwells { is_empty_among(dwell, places) }
}

proof fn ends_are_neighbors(dwell: CheckedDwell, places: [CheckedPoint], distinct: [CheckedPoint]) {
  require has_ends(places, dwell), is_empty_among(dwell, places), is_spaced(distinct)
  require every kept in distinct { places.any(place => identical(place, kept)) }
  require every place in places {
    distinct.any(kept => is_kept_for(kept, place.angle, place.position))
  }

  claim are_neighbors(dwell.start, dwell.end, dwell.position, distinct)

  prove is_empty_among(dwell, distinct)

  points_rise(distinct)
  if distinct.find_where(kept => is_kept_for(kept, dwell.start, dwell.position)) is some(i)
      and distinct.find_where(kept => is_kept_for(kept, dwell.end, dwell.position)) is some(j) {
    spec next = distinct[if i + 1 == distinct.size { 0 } else { i + 1 }]
    prove distinct[i].angle == dwell.start and distinct[j].angle == dwell.end
    prove is_on_arc(next.angle, dwell.start, dwell.end) and next.angle != dwell.start
  }
}
