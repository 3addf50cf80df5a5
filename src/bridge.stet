// Leads from any pose to any other without a jolt. One cubic can't match the position, slope and
// bend at both of its ends, but three in a row can.

part proofs/bridge

import ./piece { Knot, Piece, Pose }
import ./smooth { Steepness, fitting_factor, is_cubic, is_no_larger, leads_to }

// The narrowest gap that's bridged, in degrees. Points are at least 1e-9 apart, and a move from
// rest to rest has a bridge for each half, which rounding can make a little less. A quarter of this
// is still wider than the 1e-10 that `has_no_sliver` asks of a piece.
pub const narrowest_bridge = 4.9e-10

// Returns true if two knots are far enough apart for a bridge, and aren't large beside `scale`.
pub spec fn can_bridge(from: Knot, to: Knot, scale: F64) -> Bool {
  width = to.angle - from.angle
  width >= narrowest_bridge
    and is_moderate(from.pose, width, scale)
    and is_moderate(to.pose, width, scale)
    and (to.pose.position - from.pose.position).abs() <= 2.5 * scale * width
}

pub spec fn is_moderate(pose: Pose, width: F64, scale: F64) -> Bool {
  pose.position.abs() <= 400.0 * scale
    and pose.slope.abs() <= 2.0 * scale
    and pose.bend.abs() <= 20.0 * scale / width
}

// Returns true if one cubic leads from a knot to a later one, and isn't a sliver.
pub spec fn are_joined(start: Knot, end: Knot, scale: F64) -> Bool {
  start.angle < end.angle
    and end.angle - start.angle >= 1e-10
    and is_cubic(Piece { start, end }, fitting_factor * scale)
}

// Returns the two knots that go between `from` and `to`, a quarter of the way in from each.
pub fn bridge(from: Knot, to: Knot, scale: ProofOnly<Steepness>) -> [Knot; 2] {
  proved require can_bridge(from, to, scale)

  claim are_joined(from, result[0], scale)
  claim are_joined(result[0], result[1], scale)
  claim are_joined(result[1], to, scale)

  // Rounding moves the knots, which matters in a narrow gap. So the widths are measured afterward.
  width = to.angle - from.angle
  (first, second) = (from.angle + width / 4.0, to.angle - width / 4.0)
  (a, b, c) = (first - from.angle, second - first, to.angle - second)
  proof quarters_divide(from.angle, to.angle)

  start = Side { pose: from.pose, outer: a, middle: b }
  end = Side { pose: to.pose, outer: -c, middle: -b }
  inner = inner_control(start, end, a + b + c)
  proof sides_meet(start, end, a, b, c, width, scale)
  [
    Knot { angle: first, pose: start.inner_pose(inner) },
    Knot { angle: second, pose: end.inner_pose(inner) },
  ]
}

// One end of a bridge, with the widths of the piece beside it and of the middle piece. They're
// negative at the far end, which looks backward.
data Side { pose: Pose, outer: F64, middle: F64 }

// Returns the outer piece's middle slope control.
fn Side.control(self) -> F64 { @pose.slope + @outer * @pose.bend / 2.0 }

// Returns three times the rise that this end's slope and bend account for.
fn Side.share(self) -> F64 { @outer * @pose.slope + (@outer + @middle) * @control() }

// Returns the middle piece's middle slope control, which has to make up the rest of the rise.
fn inner_control(start: Side, end: Side, width: F64) -> F64 {
  (3.0 * (end.pose.position - start.pose.position) - start.share() + end.share()) / width
}

// Returns the pose where the outer piece meets the middle one.
fn Side.inner_pose(self, inner_control: F64) -> Pose {
  pose_after(@pose, @outer, 2.0 * (inner_control - @control()) / (@outer + @middle))
}

// Returns the pose that's `width` degrees further on, if the bend changes steadily to `bend`.
fn pose_after(pose: Pose, width: F64, bend: F64) -> Pose {
  Pose {
    position: pose.position + width * (pose.slope + width * (2.0 * pose.bend + bend) / 6.0),
    slope: pose.slope + width * (pose.bend + bend) / 2.0,
    bend,
  }
}
