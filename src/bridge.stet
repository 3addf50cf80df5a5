// Leads from any pose to any other without a jolt. One cubic can't match the position, slope and
// bend at both of its ends, but three in a row can.

import ./piece { Knot, Pose }

// Returns the two knots that go between `from` and `to`, a quarter of the way in from each.
pub fn bridge(from: Knot, to: Knot) -> [Knot; 2] {
  // Rounding moves the knots, which matters in a narrow gap. So the widths are measured afterward.
  quarter = (to.angle - from.angle) / 4.0
  (first, second) = (from.angle + quarter, to.angle - quarter)
  (a, b, c) = (first - from.angle, second - first, to.angle - second)

  // These are the pieces' middle slope controls. The outer two follow from the poses, and the inner
  // one is whatever it takes to reach the position.
  (start, end) = (from.pose, to.pose)
  leaving = start.slope + a * start.bend / 2.0
  arriving = end.slope - c * end.bend / 2.0
  outer_share = a * start.slope + (a + b) * leaving + (b + c) * arriving + c * end.slope
  inner = (3.0 * (end.position - start.position) - outer_share) / (a + b + c)

  [
    Knot { angle: first, pose: pose_after(start, a, 2.0 * (inner - leaving) / (a + b)) },
    Knot { angle: second, pose: pose_after(end, -c, 2.0 * (arriving - inner) / (b + c)) },
  ]
}

// Returns the pose that's `width` degrees further on, if the bend changes steadily to `bend`.
fn pose_after(pose: Pose, width: F64, bend: F64) -> Pose {
  Pose {
    position: pose.position + width * (pose.slope + width * (2.0 * pose.bend + bend) / 6.0),
    slope: pose.slope + width * (pose.bend + bend) / 2.0,
    bend,
  }
}
