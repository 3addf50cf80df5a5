// Checks the points that a technician taught, and puts them in order around the shaft.

import ./refusal { Refusal }
import ./units { Angle, Millimeters, revolution, wrap_angle }

// Where the arm is, in millimeters, when the shaft is at an angle, in degrees.
pub data Point { angle: F64, position: F64 }

// A point whose numbers are known to be in range.
pub data CheckedPoint { angle: Angle, position: Millimeters }

// Angles that are closer than this count as one. Otherwise 0.1 and 360.1, which differ by a
// rounding error once they're wrapped, would force the arm to stop between them.
const min_gap = 1e-9

pub spec fn is_rising(points: [CheckedPoint]) -> Bool {
  every i in 1..points.size { points[i - 1].angle < points[i].angle }
}

// Returns true if `kept` has the taught position, within 1e-9 degrees of the taught angle.
pub spec fn stands_for(kept: CheckedPoint, taught: Point) -> Bool {
  wrap_angle(taught.angle) is some(angle) and is_repeat(kept, angle, taught.position)
}

spec fn is_repeat(kept: CheckedPoint, angle: F64, position: F64) -> Bool {
  kept.position == position
    and ((angle - kept.angle).abs() < 1e-9 or (kept.angle + 360.0 - angle).abs() < 1e-9)
}

// Returns one point for each taught angle, in rising order.
pub fn in_shaft_order(taught: [Point]) -> List<CheckedPoint> fails Refusal {
  claim if succeeds { not result.is_empty() and is_rising(result) }
  claim if succeeds {
    every point in taught { result.any(kept => stands_for(kept, point)) }
  }

  var points = List<CheckedPoint>()
  for index, point in taught {
    invariant points.size == index
    invariant every i in 0..index {
      wrap_angle(taught[i].angle) == points[i].angle and taught[i].position == points[i].position
    }

    angle = wrap_angle(point.angle) else fail :bad_point(index)
    position = Millimeters.of(point.position) else fail :bad_point(index)
    points.push(CheckedPoint { angle, position })
  }

  points.sort_by(point => point.angle)
  without_repeats(points)
}

fn without_repeats(points: [CheckedPoint]) -> List<CheckedPoint> fails Refusal {
  proved require every j in 0..points.size {
    every i in 0..j { points[i].angle <= points[j].angle }
  }

  claim if succeeds { not result.is_empty() and is_rising(result) }
  claim if succeeds {
    every point in points {
      result.any(kept => is_repeat(kept, point.angle, point.position))
    }
  }

  first = points.first() else fail :no_points
  var distinct: List<CheckedPoint> = [first]
  for index, point in points {
    invariant every i in 0..index {
      distinct.any(kept => is_repeat(kept, points[i].angle, points[i].position))
    }

    invariant every j in index..points.size { distinct[distinct.size - 1].angle <= points[j].angle }
    invariant identical(distinct.first(), some(first))
    invariant not distinct.is_empty() and is_rising(distinct)

    previous = distinct[distinct.size - 1]
    if point.angle - previous.angle < min_gap {
      check_same_position(previous, point)
    } else if first.angle + revolution - point.angle < min_gap {
      check_same_position(first, point)
    } else {
      prove previous.angle < point.angle
      distinct.push(point)
    }
  }

  distinct
}

fn check_same_position(kept: CheckedPoint, repeat: CheckedPoint) fails Refusal {
  if repeat.position != kept.position { fail :conflicting_points(kept.angle) }
}
