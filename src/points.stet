// Checks the points that a technician taught, and puts them in order around the shaft.

import ./refusal { Refusal }
import ./shaft { are_one_across_zero, are_one_directly, count_as_one, is_just_before, next_index }
import ./units { Angle, Millimeters, revolution, wrap_angle }

// Where the arm is, in millimeters, when the shaft is at an angle, in degrees.
pub data Point { angle: F64, position: F64 }

// A point whose numbers are known to be in range.
pub data CheckedPoint { angle: Angle, position: Millimeters }

// Returns true if the points rise by at least 1e-9 degrees each, all the way round to the first.
pub spec fn is_spaced(points: [CheckedPoint]) -> Bool {
  not points.is_empty()
    and (every i in 1..points.size {
      points[i - 1].angle < points[i].angle and points[i].angle - points[i - 1].angle >= 1e-9
    })
    and points[0].angle + 360.0 - points[points.size - 1].angle >= 1e-9
}

// Returns how far the shaft turns from a point to the next, among points that are in shaft order.
pub fn gap_after(points: [CheckedPoint], index: Size) -> F64 {
  require index < points.size

  next = next_index(index, points.size)
  end = if next == 0 { points[0].angle + revolution } else { points[next].angle }
  end - points[index].angle
}

pub spec fn Point.is_valid(self) -> Bool {
  wrap_angle(@angle) is not none and -1e9 <= @position <= 1e9
}

pub spec fn conflict(a: Point, b: Point) -> Bool {
  wrap_angle(a.angle) is some(from)
    and wrap_angle(b.angle) is some(to)
    and is_just_before(from, to)
    and a.position != b.position
}

// Returns true if there's a point, all of them are in range, and no angle has two positions.
pub spec fn are_valid(taught: [Point]) -> Bool {
  not taught.is_empty() and (every point in taught { point.is_valid() }) and not any a in taught {
    any b in taught { conflict(a, b) }
  }
}

// Returns true if `kept` has the taught position, within 1e-9 degrees of the taught angle.
pub spec fn stands_for(kept: CheckedPoint, taught: Point) -> Bool {
  wrap_angle(taught.angle) is some(angle) and is_repeat(kept, angle, taught.position)
}

spec fn is_repeat(kept: CheckedPoint, angle: F64, position: F64) -> Bool {
  kept.position == position
    and ((angle - kept.angle).abs() < 1e-9 or (kept.angle + 360.0 - angle).abs() < 1e-9)
}

// Returns one point for each taught angle, in rising order.
pub fn in_shaft_order(taught: [Point]) -> List<CheckedPoint> fails Refusal {
  claim succeeds == are_valid(taught)
  claim if fails :bad_point(index) { index < taught.size and not taught[index].is_valid() }
  claim if succeeds { is_spaced(result) }
  claim if succeeds {
    every point in taught { result.any(kept => stands_for(kept, point)) }
  }

  claim if succeeds {
    every kept in result { taught.any(point => is_checked(point, kept)) }
  }

  if taught.is_empty() { fail :no_points }

  var points = checked_points(taught)

  // This keeps the search short, by comparing the two lists while they're still in the same order.
  prove has_conflict(points) == not are_valid(taught)

  points.sort_by(point => point.angle)
  check_repeats(points)
  without_repeats(points)
}

pub spec fn is_checked(point: Point, checked: CheckedPoint) -> Bool {
  identical(wrap_angle(point.angle), some(checked.angle))
    and identical(point.position, checked.position)
}

// Returns the same points in the same order, each on the first revolution.
pub fn checked_points(taught: [Point]) -> List<CheckedPoint> fails Refusal {
  claim succeeds == every point in taught { point.is_valid() }
  claim if fails { fails :bad_point(_) }
  claim if fails :bad_point(index) { index < taught.size and not taught[index].is_valid() }
  claim if succeeds {
    result.size == taught.size and every i in 0..taught.size { is_checked(taught[i], result[i]) }
  }

  var points = List<CheckedPoint>()
  for index, point in taught {
    angle = wrap_angle(point.angle) else fail :bad_point(index)
    position = Millimeters.of(point.position) else fail :bad_point(index)
    points.push(CheckedPoint { angle, position })
  }

  points
}

spec fn is_sorted(points: [CheckedPoint]) -> Bool {
  every j in 0..points.size {
    every i in 0..j { points[i].angle <= points[j].angle }
  }
}

pub spec fn has_conflict(points: [CheckedPoint]) -> Bool {
  any a in points {
    any b in points {
      is_just_before(a.angle, b.angle) and a.position != b.position
    }
  }
}

// Fails if two points at one angle have different positions. A point can be near two others that
// aren't near each other, so this has to see all of them, before any repeat is dropped.
pub fn check_repeats(points: [CheckedPoint]) fails Refusal {
  require not points.is_empty()
  proved require is_sorted(points)

  claim fails == has_conflict(points)
  claim if fails { fails :conflicting_points(_) }

  (first, last) = (points[0], points[points.size - 1])
  for index, point in points {
    invariant every j in 0..index {
      every i in 0..j {
        if points[j].angle - points[i].angle < 1e-9 { points[i].position == points[j].position }
      }
    }

    invariant every i in 0..index {
      if first.angle + 360.0 - points[i].angle < 1e-9 { points[i].position == first.position }
    }

    invariant every i in 0..index {
      if points[i].angle + 360.0 - last.angle < 1e-9 { points[i].position == last.position }
    }

    previous = points[max(index - 1, 0)]
    prove every i in 0..index {
      if point.angle - points[i].angle < 1e-9 {
        point.angle - previous.angle < 1e-9 and points[i].position == previous.position
      }
    } by {
      gaps_nest(points[i].angle, previous.angle, point.angle)
    }

    if are_one_directly(previous.angle, point.angle) { check_same_position(previous, point) }
    if are_one_across_zero(first.angle, point.angle) { check_same_position(first, point) }
    if are_one_across_zero(point.angle, last.angle) { check_same_position(point, last) }
  }

  prove every a in points {
    every b in points {
      if a.angle + 360.0 - b.angle < 1e-9 { a.position == b.position }
    }
  } by {
    gaps_nest_across_zero(first.angle, a.angle, b.angle, last.angle)
  }
}

proof fn gaps_nest(a: Angle, b: Angle, c: Angle) {
  require a <= b <= c

  claim b - a <= c - a and c - b <= c - a
}

proof fn gaps_nest_across_zero(first: Angle, a: Angle, b: Angle, last: Angle) {
  require first <= a, b <= last

  claim if a + 360.0 - b < 1e-9 {
    first + 360.0 - b < 1e-9 and a + 360.0 - last < 1e-9 and first + 360.0 - last < 1e-9
  }
}

fn check_same_position(point: CheckedPoint, repeat: CheckedPoint) fails Refusal {
  if repeat.position != point.position { fail :conflicting_points(point.angle) }
}

pub spec fn is_kept_for(kept: CheckedPoint, angle: F64, position: F64) -> Bool {
  is_repeat(kept, angle, position) and count_as_one(kept.angle, angle)
}

// Keeps one point for each angle.
pub fn without_repeats(points: [CheckedPoint]) -> List<CheckedPoint> {
  require not points.is_empty()
  proved require is_sorted(points) and not has_conflict(points)

  claim is_spaced(result)
  claim every kept in result { points.any(point => identical(point, kept)) }
  claim every point in points {
    result.any(kept => is_kept_for(kept, point.angle, point.position))
  }

  first = points[0]
  var distinct: List<CheckedPoint> = [first]
  for index, point in points {
    invariant every i in 0..index {
      distinct.any(kept => is_kept_for(kept, points[i].angle, points[i].position))
    }

    invariant every j in index..points.size { distinct[distinct.size - 1].angle <= points[j].angle }
    invariant any kept in points { identical(kept, distinct[distinct.size - 1]) }
    invariant identical(distinct.first(), some(first))
    invariant is_spaced(distinct)
    invariant every kept in distinct { points.any(other => identical(other, kept)) }

    previous = distinct[distinct.size - 1]
    prove if point.angle - previous.angle < 1e-9 {
      is_kept_for(previous, point.angle, point.position)
    }

    prove if first.angle + 360.0 - point.angle < 1e-9 {
      is_kept_for(first, point.angle, point.position)
    }

    if not are_one_directly(previous.angle, point.angle)
        and not are_one_across_zero(first.angle, point.angle) {
      distinct.push(point)
    }
  }

  distinct
}
