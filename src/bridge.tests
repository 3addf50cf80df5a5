fn knot(angle: F64, position: F64, slope: F64, bend: F64) -> Knot {
  Knot { angle, pose: Pose { position, slope, bend } }
}

test "a bridge between two poses of one cubic is that cubic" {
  // This is x³, from 1 to 5.
  expect bridge(knot(1.0, 1.0, 3.0, 6.0), knot(5.0, 125.0, 75.0, 30.0), proof_only(100.0))
    == [knot(2.0, 8.0, 12.0, 12.0), knot(4.0, 64.0, 48.0, 24.0)]
}

test "each piece of a bridge leads to the next, however narrow the gap is" (
  start: (i8, i8, i8),
  end: (i8, i8, i8),
) {
  (angle, width) = (each(0.0, 359.9), each(1e-9, 0.3, 359.0))
  from = knot(angle, F64(start.0) * width, F64(start.1), F64(start.2) / width)
  to = knot(angle + width, F64(end.0) * width, F64(end.1), F64(end.2) / width)
  [first, second] = bridge(from, to, proof_only(1000.0))
  for (a, b) in [(from, first), (first, second), (second, to)] {
    step = b.angle - a.angle
    gain = step * (a.pose.bend + b.pose.bend) / 2.0
    mean_slope = (a.pose.slope + b.pose.slope) / 2.0 - step * (b.pose.bend - a.pose.bend) / 12.0
    expect (b.pose.slope - a.pose.slope).is_near(gain, 1e-11)
    expect ((b.pose.position - a.pose.position) / step).is_near(mean_slope, 1e-11)
  }
}
