// Finds a place that was taught twice, by holding neighboring points to the least gap.

part proofs/gaps

import ./limits { LeastGap }
import ./points { CheckedPoint, Point, gap_after, is_spaced, stands_for }
import ./refusal { Neighbors, Refusal }
import ./shaft { next_index }
import ./units { wrap_angle }

// A gap may fall short by this many degrees. Otherwise a table whose step is the least gap, such as
// 0.1 degrees, would be refused for its rounding errors.
const rounding_allowance = 1e-9

// How far the shaft turns forward from one angle until it next meets the other.
spec fn turn(from: F64, to: F64) -> F64 {
  if from < to { to - from } else { to + 360.0 - from }
}

spec fn is_between(from: F64, angle: F64, to: F64) -> Bool {
  if from < to { from < angle < to } else { from < angle or angle < to }
}

// Returns true if the shaft meets no point between the two angles, and their gap falls short of the
// least gap by more than 1e-9 degrees.
spec fn are_too_close(from: F64, to: F64, points: [CheckedPoint], least_gap: F64) -> Bool {
  least_gap - turn(from, to) > 1e-9
    and every point in points { not is_between(from, point.angle, to) }
}

pub spec fn has_close_pair(points: [CheckedPoint], least_gap: F64) -> Bool {
  any a in points {
    any b in points { are_too_close(a.angle, b.angle, points, least_gap) }
  }
}

// Returns true if the pair is two of the points that are too close, and no such pair starts lower.
pub spec fn is_lowest_close_pair(pair: Neighbors, points: [CheckedPoint], least_gap: F64) -> Bool {
  points.any(point => point.angle == pair.first_angle)
    and points.any(point => point.angle == pair.second_angle)
    and are_too_close(pair.first_angle, pair.second_angle, points, least_gap)
    and every a in points {
      every b in points {
        if are_too_close(a.angle, b.angle, points, least_gap) { pair.first_angle <= a.angle }
      }
    }
}

// Returns true if two taught points are at one place, or the least gap apart. Each may be 1e-9
// degrees from the point that stands for it, and that's what the allowances are for.
pub spec fn are_one_or_apart(a: Point, b: Point, least_gap: F64) -> Bool {
  wrap_angle(a.angle) is some(from) and wrap_angle(b.angle) is some(to) and {
    distance = min((to - from).abs(), 360.0 - (to - from).abs())
    distance <= 3e-9 or distance >= least_gap - 4e-9
  }
}

// Fails if two neighbors are too close. The last point's neighbor is the first, a revolution later.
pub fn check_gaps(points: [CheckedPoint], least_gap: LeastGap) fails Refusal {
  proved require is_spaced(points)

  claim fails == has_close_pair(points, least_gap)
  claim if fails { fails :too_close(_) }
  claim if fails :too_close(pair) { is_lowest_close_pair(pair, points, least_gap) }

  proof points_rise(points)
  for index, point in points {
    invariant every i in 0..index {
      every b in points {
        not are_too_close(points[i].angle, b.angle, points, least_gap)
      }
    }

    (next, gap) = (points[next_index(index, points.size)], gap_after(points, index))
    prove gap == turn(point.angle, next.angle)
    prove every other in points { not is_between(point.angle, other.angle, next.angle) }
    prove every other in points {
      other.angle == next.angle or is_between(point.angle, next.angle, other.angle)
    }

    prove are_too_close(point.angle, next.angle, points, least_gap) == (least_gap - gap > 1e-9)
    if least_gap - gap > rounding_allowance {
      fail :too_close(Neighbors { first_angle: point.angle, second_angle: next.angle })
    }
  }
}
