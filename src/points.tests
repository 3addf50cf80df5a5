fn ordered(pairs: [(F64, F64)]) -> List<(F64, F64)> {
  points = in_shaft_order(pairs.map(((angle, position)) => Point { angle, position }))
  points.map(point => (point.angle, point.position))
}

fn refusal_of(pairs: [(F64, F64)]) -> Refusal? {
  _ = ordered(pairs) catch refusal { return refusal }
  none
}

test "points may be taught in any order, and on any revolution" {
  expect ordered([(-90.0, 3.0), (400.0, 1.0), (180.0, 2.0)])
    == [(40.0, 1.0), (180.0, 2.0), (270.0, 3.0)]
}

test "a point that's taught twice counts once" {
  expect ordered([(0.0, 1.0), (90.0, 2.0), (360.0, 1.0)]) == [(0.0, 1.0), (90.0, 2.0)]
  expect ordered([(0.1, 1.0), (360.1, 1.0)]) == [(0.1, 1.0)]
  expect ordered([(0.0, 1.0), (-1e-12, 1.0)]) == [(0.0, 1.0)]
}

test "two positions at one angle are refused" {
  expect refusal_of([(90.0, 1.0), (10.0, 1.0), (90.0, 2.0)]) == :conflicting_points(90.0)
  expect refusal_of([(0.1, 1.0), (360.1, 2.0)]) == :conflicting_points(0.1)
  expect refusal_of([(0.0, 1.0), (-1e-12, 2.0)]) == :conflicting_points(0.0)
}

test "points that are close but distinct are all kept" {
  expect ordered([(0.0, 1.0), (2e-9, 2.0), (-2e-9, 3.0)]).size == 3
}

test "angles count as one up to a billionth of a degree apart, and no further" {
  from = each(0.0, 90.0, -0.5e-9)
  expect ordered([(from, 1.0), (from + 0.999e-9, 1.0)]).size == 1
  expect ordered([(from, 1.0), (from + 0.999e-9, 2.0)]) fails :conflicting_points(_)
  expect ordered([(from, 1.0), (from + 1.001e-9, each(1.0, 2.0))]).size == 2
}

test "a conflict with a point that is itself a repeat is refused" {
  (from, step) = (each(90.0, 0.0, 0.3e-9, -0.3e-9, 0.9e-9, -0.9e-9), each(0.6e-9, -0.6e-9))
  chain = [(from, 1.0), (from + step, 1.0), (from + 2.0 * step, 2.0)]
  expect ordered(chain) fails :conflicting_points(_)
}

test "a missing or impossible point is refused" {
  expect ordered([]) fails :no_points

  bad = each(F64.nan(), F64.infinity(), -F64.infinity())
  expect ordered([(0.0, 1.0), (bad, 1.0)]) fails :bad_point(1)
  expect ordered([(0.0, bad), (90.0, 1.0)]) fails :bad_point(0)
  expect ordered([(0.0, 2e9)]) fails :bad_point(0)
}
