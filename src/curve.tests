// x³ from 0 to 2, moved to begin at `angle`.
fn cube_from(angle: F64) -> Curve {
  Curve {
    knots: [
      Knot { angle, pose: Pose { position: 0.0, slope: 0.0, bend: 0.0 } },
      Knot { angle: angle + 2.0, pose: Pose { position: 8.0, slope: 12.0, bend: 12.0 } },
    ],
  }
}

test "between two knots, a curve is the cubic that joins them" {
  pose = cube_from(10.0).pose_at(11.5)
  expect pose == Pose { position: 3.375, slope: 6.75, bend: 9.0 }
}

test "a piece carries on from one revolution into the next" {
  expect cube_from(359.0).pose_at(0.5) == cube_from(10.0).pose_at(11.5)
}

test "at a knot, a curve has exactly that knot's pose" {
  curve = cube_from(0.1)
  for knot in curve.knots { expect curve.pose_at(knot.angle) == knot.pose }
}

test "the last piece leads back to the first knot" {
  pose = cube_from(0.0).pose_at(360.0 - 1e-9)
  expect pose.position.abs() < 1e-9 and pose.bend.abs() < 1e-9
}
