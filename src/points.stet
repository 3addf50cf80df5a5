// Checks the points that a technician taught, and puts them in order around the shaft.

import ./refusal { Refusal }
import ./units { Angle, Millimeters, revolution, wrap_angle }

// Where the arm is, in millimeters, when the shaft is at an angle, in degrees.
pub data Point { angle: F64, position: F64 }

// A point whose numbers are known to be in range.
pub data CheckedPoint { angle: Angle, position: Millimeters }

// Angles that are closer than this count as one. Otherwise 0.1 and 360.1, which differ by a
// rounding error once they're wrapped, would force the arm to stop between them.
const min_gap = 1e-9

pub spec fn is_rising(points: [CheckedPoint]) -> Bool {
  every i in 1..points.size { points[i - 1].angle < points[i].angle }
}

// Returns one point for each taught angle, in rising order.
pub fn in_shaft_order(taught: [Point]) -> List<CheckedPoint> fails Refusal {
  claim if succeeds { not result.is_empty() and is_rising(result) }

  var points = List<CheckedPoint>()
  for index, point in taught {
    angle = wrap_angle(point.angle) else fail :bad_point(index)
    position = Millimeters.of(point.position) else fail :bad_point(index)
    points.push(CheckedPoint { angle, position })
  }

  points.sort_by(point => point.angle)
  first = points.first() else fail :no_points

  var distinct: List<CheckedPoint> = [first]
  for point in points[1..] {
    invariant not distinct.is_empty() and is_rising(distinct)

    previous = distinct[distinct.size - 1]
    if point.angle - previous.angle < min_gap {
      check_same_position(previous, point)
    } else if first.angle + revolution - point.angle < min_gap {
      check_same_position(first, point)
    } else {
      prove previous.angle < point.angle
      distinct.push(point)
    }
  }

  distinct
}

fn check_same_position(kept: CheckedPoint, repeat: CheckedPoint) fails Refusal {
  if repeat.position != kept.position { fail :conflicting_points(kept.angle) }
}
