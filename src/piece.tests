// Both ends are at 0 mm, and its slope carries a control value up to `bulge`.
fn arch(from: F64, to: F64, bulge: F64) -> Piece {
  pose = Pose { position: 0.0, slope: 3.0 * bulge / (to - from), bend: 0.0 }
  Piece {
    start: Knot { angle: from, pose },
    end: Knot { angle: to, pose: Pose { ..pose, slope: 0.0 } },
  }
}

test "a piece's control values count if there's any angle between its ends" {
  next = 90.0.nextafter(360.0)
  expect arch(90.0, next, 1.0).middle() is none
  expect arch(90.0, next, 1.0).stays_within(0.0, 0.5)
  expect not arch(90.0, next, 1.0).stays_within(0.1, 2.0)

  expect arch(90.0, next.nextafter(360.0), 1.0).middle() == next
  expect not arch(90.0, next.nextafter(360.0), 1.0).stays_within(0.0, 0.5)
  expect arch(90.0, 92.0, 1.0).middle() == 91.0
}
