// Checks the dwells that a technician taught, and puts their ends among the points.

import ./points { CheckedPoint, Point, are_one, check_repeats, checked_points, without_repeats }
import ./refusal { Overlap, Refusal }
import ./units { Angle, Millimeters, wrap_angle }

// The arm stands at a position, in millimeters, while the shaft turns forward from one angle to the
// other, in degrees. That includes both angles, and may cross 0.
pub data Dwell { start_angle: F64, end_angle: F64, position: F64 }

// A dwell whose numbers are known to be in range, and its index in the list that was taught.
data CheckedDwell { index: Size, start: Angle, end: Angle, position: Millimeters }

// Returns true if the angle is in the dwell, or counts as one with either of its ends.
fn CheckedDwell.covers(self, angle: Angle) -> Bool {
  is_between = if @start < @end { @start < angle < @end } else { @start < angle or angle < @end }
  is_between or are_one(angle, @start) or are_one(angle, @end)
}

// Returns the places that the arm has to pass, in rising order. They're the ends of the dwells, and
// one point for each angle that was taught outside them.
pub fn places_of(taught_points: [Point], taught_dwells: [Dwell]) -> List<CheckedPoint>
    fails Refusal {
  require not taught_dwells.is_empty()

  var points = checked_points(taught_points)
  dwells = ordered_dwells(taught_dwells)
  points.sort_by(point => point.angle)

  // Repeats are dropped last, so that a point inside a dwell can't stand for one that's outside.
  var places = points_outside(points, dwells)
  if not points.is_empty() { check_repeats(points) }

  for dwell in dwells {
    places.push(CheckedPoint { angle: dwell.start, position: dwell.position })
    places.push(CheckedPoint { angle: dwell.end, position: dwell.position })
  }

  places.sort_by(place => place.angle)
  without_repeats(places)
}

// Returns the dwells in the order of their starts.
fn ordered_dwells(taught: [Dwell]) -> List<CheckedDwell> fails Refusal {
  var dwells = List<CheckedDwell>()
  for index, dwell in taught {
    start = wrap_angle(dwell.start_angle) else fail :bad_dwell(index)
    end = wrap_angle(dwell.end_angle) else fail :bad_dwell(index)
    position = Millimeters.of(dwell.position) else fail :bad_dwell(index)
    if are_one(start, end) { fail :bad_dwell(index) }
    dwells.push(CheckedDwell { index, start, end, position })
  }

  dwells.sort_by(dwell => dwell.start)
  check_overlaps(dwells)
  dwells
}

// A dwell that reaches any other has to reach the start of the next one first.
fn check_overlaps(dwells: [CheckedDwell]) fails Refusal {
  if dwells.size == 1 { return }

  for i, dwell in dwells {
    next = dwells.get(i + 1) else dwells[0]
    if dwell.covers(next.start) {
      fail :overlapping_dwells(Overlap {
        first_index: min(dwell.index, next.index),
        second_index: max(dwell.index, next.index),
      })
    }
  }
}

// Returns the points that no dwell covers, and fails if one that's covered is at another position.
fn points_outside(points: [CheckedPoint], dwells: [CheckedDwell]) -> List<CheckedPoint>
    fails Refusal {
  require not dwells.is_empty()

  var outside = List<CheckedPoint>()
  for point in points {
    // A point can count as one with the end of one dwell, and with the start of the next as well.
    (before, after) = dwells_around(point.angle, dwells)
    check_position(point, before)
    check_position(point, after)
    if not before.covers(point.angle) and not after.covers(point.angle) { outside.push(point) }
  }

  outside
}

// Returns the last dwell to have started when the shaft is at an angle, and the next one to start.
fn dwells_around(angle: Angle, dwells: [CheckedDwell]) -> (CheckedDwell, CheckedDwell) {
  require not dwells.is_empty()

  started = dwells.partition_point(dwell => dwell.start <= angle)
  (dwells.get(started - 1) else dwells[dwells.size - 1], dwells.get(started) else dwells[0])
}

fn check_position(point: CheckedPoint, dwell: CheckedDwell) fails Refusal {
  if dwell.covers(point.angle) and point.position != dwell.position {
    fail :conflicting_points(point.angle)
  }
}
