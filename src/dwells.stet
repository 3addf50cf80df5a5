// Checks the dwells that a technician taught, and puts their ends among the points.

part proofs/dwells

import ./gaps { points_rise }
import ./points {
  CheckedPoint, Point, check_repeats, checked_points, conflict, has_conflict, in_shaft_order,
  is_checked, is_kept_for, is_spaced, stands_for, without_repeats,
}
import ./refusal { Overlap, Refusal }
import ./shaft { are_one, count_as_one, is_just_before, next_index }
import ./units { Angle, Millimeters, wrap_angle }

// The arm stands at a position, in millimeters, while the shaft turns forward from one angle to the
// other, in degrees. That includes both angles, and may cross 0.
pub data Dwell { start_angle: F64, end_angle: F64, position: F64 }

// Returns true if the shaft meets the angle as it turns forward from `from` to `to`, or at either.
pub spec fn is_on_arc(angle: F64, from: F64, to: F64) -> Bool {
  if from <= to { from <= angle <= to } else { from <= angle or angle <= to }
}

spec fn is_within_reach(angle: F64, start: F64, end: F64) -> Bool {
  is_on_arc(angle, start, end) or count_as_one(angle, start) or count_as_one(angle, end)
}

pub spec fn Dwell.is_valid(self) -> Bool {
  wrap_angle(@start_angle) is some(start)
    and wrap_angle(@end_angle) is some(end)
    and not count_as_one(start, end)
    and -1e9 <= @position <= 1e9
}

// Returns true if an angle, on any revolution, is in the dwell or counts as one with either end.
pub spec fn Dwell.reaches(self, degrees: F64) -> Bool {
  wrap_angle(@start_angle) is some(start)
    and wrap_angle(@end_angle) is some(end)
    and wrap_angle(degrees) is some(angle)
    and is_within_reach(angle, start, end)
}

// Returns true if two different dwells of the list overlap or touch.
pub spec fn overlap(dwells: [Dwell], i: Int, j: Int) -> Bool {
  0 <= i < j < dwells.size
    and (dwells[i].reaches(dwells[j].start_angle) or dwells[j].reaches(dwells[i].start_angle))
}

pub spec fn has_overlap(dwells: [Dwell]) -> Bool {
  any j in 0..dwells.size {
    any i in 0..j { overlap(dwells, i, j) }
  }
}

// Returns true if a point is at another position than a dwell or a point that's at its angle.
pub spec fn is_contradicted(points: [Point], dwells: [Dwell]) -> Bool {
  has_repeat_conflict(points) or points.any(point => contradicts_a_dwell(point, dwells))
}

spec fn has_repeat_conflict(points: [Point]) -> Bool {
  any a in points {
    any b in points { conflict(a, b) }
  }
}

spec fn contradicts_a_dwell(point: Point, dwells: [Dwell]) -> Bool {
  dwells.any(dwell => dwell.reaches(point.angle) and dwell.position != point.position)
}

// A dwell whose numbers are known to be in range, and its index in the list that was taught.
type CheckedDwell { index: Size, start: Angle, end: Angle, position: Millimeters }
  claim not count_as_one(@start, @end)

// Returns true if the angle is in the dwell, or counts as one with either of its ends.
fn CheckedDwell.covers(self, angle: Angle) -> Bool {
  claim result == is_within_reach(angle, @start, @end)

  is_between = if @start < @end { @start < angle < @end } else { @start < angle or angle < @end }
  is_between or are_one(angle, @start) or are_one(angle, @end)
}

// Returns the places that the arm has to pass, in rising order. They're the ends of the dwells, and
// one point for each angle that was taught outside them.
pub fn places_of(taught_points: [Point], taught_dwells: [Dwell]) -> List<CheckedPoint>
    fails Refusal {
  spec has_good_points = every point in taught_points { point.is_valid() }
  spec has_good_numbers = has_good_points and every dwell in taught_dwells { dwell.is_valid() }

  claim (fails :no_points) == (taught_points.is_empty() and taught_dwells.is_empty())
  claim (fails :bad_point(_)) == not has_good_points
  claim (fails :bad_dwell(_)) == (has_good_points and not has_good_numbers)
  claim (fails :overlapping_dwells(_)) == (has_good_numbers and has_overlap(taught_dwells))
  claim (fails :conflicting_points(_))
    == (has_good_numbers
      and not has_overlap(taught_dwells)
      and is_contradicted(taught_points, taught_dwells))
  claim if fails {
    fails :no_points
      or fails :bad_point(_)
      or fails :bad_dwell(_)
      or fails :overlapping_dwells(_)
      or fails :conflicting_points(_)
  }

  claim if fails :bad_dwell(index) { is_first_bad(taught_dwells, index) }
  claim if fails :overlapping_dwells(pair) {
    overlap(taught_dwells, pair.first_index, pair.second_index)
  }

  claim if succeeds { is_spaced(result) }
  claim if succeeds { are_places_of(result, taught_points, taught_dwells) }
  claim if succeeds and taught_dwells.is_empty() {
    identical(result, in_shaft_order(taught_points))
  }

  if taught_dwells.is_empty() { return in_shaft_order(taught_points) }

  var points = checked_points(taught_points)
  dwells = ordered_dwells(taught_dwells)
  points.sort_by(point => point.angle)
  proof conflicts_agree(taught_points, taught_dwells, points, dwells)

  // Repeats are dropped last, so that a point inside a dwell can't stand for one that's outside.
  outside = points_outside(points, dwells)
  if not points.is_empty() { check_repeats(points) }
  spec kept_points = outside
  places = with_ends(outside, dwells)
  proof places_were_taught(places, kept_points, dwells, taught_points, taught_dwells)
  places
}

// Returns true if the places are each dwell's ends, with nothing between them, and the points that
// are outside the dwells.
pub spec fn are_places_of(places: [CheckedPoint], points: [Point], dwells: [Dwell]) -> Bool {
  (every place in places { was_taught(place, points, dwells) })
    and (every dwell in dwells {
      wrap_angle(dwell.start_angle) is some(start)
        and wrap_angle(dwell.end_angle) is some(end)
        and are_neighbors(start, end, dwell.position, places)
    })
    and every point in points {
      dwells.any(dwell => dwell.reaches(point.angle))
        or places.any(place => stands_for(place, point))
    }
}

// Returns true if a place is an end of a dwell, or a point that's outside all of them.
spec fn was_taught(place: CheckedPoint, points: [Point], dwells: [Dwell]) -> Bool {
  dwells.any(dwell => dwell.ends_at(place))
    or points.any(
      point => is_checked(point, place) and not dwells.any(dwell => dwell.reaches(point.angle))
    )
}

spec fn Dwell.ends_at(self, place: CheckedPoint) -> Bool {
  (wrap_angle(@start_angle) == place.angle or wrap_angle(@end_angle) == place.angle)
    and @position == place.position
}

// Returns true if two places in a row are at these angles, and both are at the position.
pub spec fn are_neighbors(start: F64, end: F64, position: F64, places: [CheckedPoint]) -> Bool {
  start != end and any i, place in places {
    next = places[if i + 1 == places.size { 0 } else { i + 1 }]
    place.angle == start
      and next.angle == end
      and place.position == position
      and next.position == position
  }
}

pub spec fn is_first_bad(dwells: [Dwell], index: Int) -> Bool {
  0 <= index < dwells.size
    and not dwells[index].is_valid()
    and every i in 0..index { dwells[i].is_valid() }
}

// Returns the dwells' ends and the points outside them, in rising order, with one for each angle.
fn with_ends(take places: List<CheckedPoint>, dwells: [CheckedDwell]) -> List<CheckedPoint> {
  require not dwells.is_empty()
  proved require are_apart(dwells) and not has_conflict(places)
  proved require every point in places { is_outside(point, dwells) }

  claim is_spaced(result)
  claim every place in result { is_place(place, old places, dwells) }
  claim every dwell in dwells {
    are_neighbors(dwell.start, dwell.end, dwell.position, result)
  }

  claim every point in old places {
    result.any(kept => is_kept_for(kept, point.angle, point.position))
  }

  spec outside = places
  for index, dwell in dwells {
    invariant every i in 0..index { has_ends(places, dwells[i]) }

    places.push(CheckedPoint { angle: dwell.start, position: dwell.position })
    places.push(CheckedPoint { angle: dwell.end, position: dwell.position })
  }

  places.sort_by(place => place.angle)
  proof dwells_are_empty(places, outside, dwells)
  distinct = without_repeats(places)
  prove every dwell in dwells {
    are_neighbors(dwell.start, dwell.end, dwell.position, distinct)
  } by {
    ends_are_neighbors(dwell, places, distinct)
  }

  distinct
}

// Returns the dwells in the order of their starts.
fn ordered_dwells(taught: [Dwell]) -> List<CheckedDwell> fails Refusal {
  spec has_good_numbers = every dwell in taught { dwell.is_valid() }

  claim (fails :bad_dwell(_)) == not has_good_numbers
  claim (fails :overlapping_dwells(_)) == (has_good_numbers and has_overlap(taught))
  claim if fails { fails :bad_dwell(_) or fails :overlapping_dwells(_) }
  claim if fails :bad_dwell(index) { is_first_bad(taught, index) }
  claim if fails :overlapping_dwells(pair) { overlap(taught, pair.first_index, pair.second_index) }
  claim if succeeds {
    are_same_dwells(result, taught) and is_in_order(result) and are_apart(result)
  }

  var dwells = List<CheckedDwell>()
  for index, dwell in taught {
    start = wrap_angle(dwell.start_angle) else fail :bad_dwell(index)
    end = wrap_angle(dwell.end_angle) else fail :bad_dwell(index)
    position = Millimeters.of(dwell.position) else fail :bad_dwell(index)
    if are_one(start, end) { fail :bad_dwell(index) }
    dwells.push(CheckedDwell { index, start, end, position })
  }

  dwells.sort_by(dwell => dwell.start)
  proof overlaps_agree(dwells, taught)
  check_overlaps(dwells)
  dwells
}

// A dwell that reaches any other has to reach the start of the next one first.
fn check_overlaps(dwells: [CheckedDwell]) fails Refusal {
  proved require is_in_order(dwells)

  claim succeeds == are_apart(dwells)
  claim if fails { fails :overlapping_dwells(_) }
  claim if fails :overlapping_dwells(pair) {
    any i in 0..dwells.size {
      any j in 0..dwells.size { names(pair, dwells, i, j) }
    }
  }

  if dwells.size == 1 { return }

  for index, dwell in dwells {
    next = dwells[next_index(index, dwells.size)]
    if dwell.covers(next.start) {
      fail :overlapping_dwells(Overlap {
        first_index: min(dwell.index, next.index),
        second_index: max(dwell.index, next.index),
      })
    }
  }

  proof all_are_apart(dwells)
}

// Returns the points that no dwell covers, and fails if one that's covered is at another position.
fn points_outside(points: [CheckedPoint], dwells: [CheckedDwell]) -> List<CheckedPoint>
    fails Refusal {
  require not dwells.is_empty()
  proved require is_in_order(dwells) and are_apart(dwells)

  claim succeeds == every point in points { agrees(point, dwells) }
  claim if fails { fails :conflicting_points(_) }
  claim if succeeds {
    every kept in result {
      is_outside(kept, dwells) and points.any(point => identical(point, kept))
    }
  }

  claim if succeeds {
    every point in points {
      if is_outside(point, dwells) { result.any(kept => identical(point, kept)) }
    }
  }

  var outside = List<CheckedPoint>()
  for point in points {
    // A point can count as one with the end of one dwell, and with the start of the next as well.
    (before, after) = dwells_around(point.angle, dwells)
    check_position(point, before)
    check_position(point, after)
    if not before.covers(point.angle) and not after.covers(point.angle) { outside.push(point) }
  }

  outside
}

// Returns the last dwell to have started when the shaft is at an angle, and the next one to start.
fn dwells_around(angle: Angle, dwells: [CheckedDwell]) -> (CheckedDwell, CheckedDwell) {
  require not dwells.is_empty()
  proved require is_in_order(dwells) and are_apart(dwells)

  claim dwells.any(dwell => identical(dwell, result.0))
    and dwells.any(dwell => identical(dwell, result.1))
  claim every dwell in dwells {
    if dwell.has_in_reach(angle) { identical(dwell, result.0) or identical(dwell, result.1) }
  }

  started = dwells.partition_point(dwell => dwell.start <= angle)
  before = if started == 0 { dwells.size - 1 } else { started - 1 }
  proof others_are_clear(angle, dwells, before)
  (dwells[before], dwells[next_index(before, dwells.size)])
}

fn check_position(point: CheckedPoint, dwell: CheckedDwell) fails Refusal {
  if dwell.covers(point.angle) and point.position != dwell.position {
    fail :conflicting_points(point.angle)
  }
}
