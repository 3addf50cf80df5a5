// Why holding each point to the next is enough to keep any two of them apart.

part of gaps

pub proof fn points_rise(points: [CheckedPoint]) {
  require every i in 1..points.size { points[i - 1].angle < points[i].angle }

  claim every j in 0..points.size {
    every i in 0..j { points[i].angle < points[j].angle }
  }

  if points.size > 1 { points_rise(points[..points.size - 1]) }
}

// If no two neighbors are too close, then neither are any two of the points that were taught.
pub proof fn taught_points_are_apart(taught: [Point], points: [CheckedPoint], least_gap: LeastGap) {
  require is_spaced(points), not has_close_pair(points, least_gap)
  require every point in taught { points.any(kept => stands_for(kept, point)) }

  claim every a in taught {
    every b in taught { are_one_or_apart(a, b, least_gap) }
  }

  prove every a in taught {
    every b in taught { are_one_or_apart(a, b, least_gap) }
  } by {
    if points.find_where(kept => stands_for(kept, a)) is some(i)
        and points.find_where(kept => stands_for(kept, b)) is some(j) {
      if i < j { kept_points_are_apart(points, i, j, least_gap) }
      if j < i { kept_points_are_apart(points, j, i, least_gap) }
      repeats_are_apart(a, b, points[i], points[j], least_gap)
    }
  }
}

spec fn are_apart(low: F64, high: F64, least_gap: F64) -> Bool {
  high - low >= least_gap - 1.1e-9 and low + 360.0 - high >= least_gap - 1.1e-9
}

proof fn kept_points_are_apart(points: [CheckedPoint], i: Size, j: Size, least_gap: LeastGap) {
  require is_spaced(points), not has_close_pair(points, least_gap), i < j < points.size

  claim are_apart(points[i].angle, points[j].angle, least_gap)

  points_rise(points)
  (first, last) = (points[0].angle, points[points.size - 1].angle)
  (low, next, high) = (points[i].angle, points[i + 1].angle, points[j].angle)
  prove first <= low < next <= high <= last
  prove not are_too_close(low, next, points, least_gap)
  prove not are_too_close(last, first, points, least_gap)
  prove every point in points { not is_between(low, point.angle, next) }
  prove every point in points { not is_between(last, point.angle, first) }
  prove least_gap - (next - low) <= 1e-9 and least_gap - (first + 360.0 - last) <= 1e-9
}

proof fn repeats_are_apart(
  a: Point,
  b: Point,
  at_a: CheckedPoint,
  at_b: CheckedPoint,
  least_gap: LeastGap,
) {
  require stands_for(at_a, a), stands_for(at_b, b)
  require at_a.angle == at_b.angle
    or are_apart(at_a.angle, at_b.angle, least_gap)
    or are_apart(at_b.angle, at_a.angle, least_gap)

  claim are_one_or_apart(a, b, least_gap)
}
