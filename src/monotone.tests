import math { pi }
import random
import ./points { Point, in_shaft_order }
import /tests/scatter { scaled, scatter }

fn through(pairs: [(F64, F64)]) -> Curve {
  fit(in_shaft_order(pairs.map(((angle, position)) => Point { angle, position })))
}

// Returns the poses of a curve from one angle to another, which may be past 360.
fn poses_between(curve: Curve, from: F64, to: F64) -> List<Pose> {
  List.filled_by(64, i => curve.pose_at((from + (to - from) * F64(i) / 64.0) % 360.0))
}

test "it stands still between two points at one position" {
  curve = through([(30.0, 7.0), (100.0, 50.0), (200.0, 20.0), (330.0, 7.0)])
  for pose in poses_between(curve, 330.0, 390.0) {
    expect pose == Pose { position: 7.0, slope: 0.0, bend: 0.0 }
  }
}

test "it passes through each point, and goes one way only from there to the next" (seed: Int) {
  // Some points repeat the position before, so that there are rests among the moves.
  var rng = random.new(seed), drawn = scaled(scatter(seed, 12, each(5.0, 1e-9)), 100.0)
  for i in 1..drawn.size {
    if rng.chance(0.3) { drawn[i].position = drawn[i - 1].position }
  }

  points = in_shaft_order(drawn)
  curve = fit(points)
  for i, point in points {
    (chord, to) = (chord_from(points, i), points[next_index(i, points.size)].position)
    expect curve.pose_at(point.angle).position == point.position

    for pose in poses_between(curve, point.angle, point.angle + chord.width) {
      expect min(point.position, to) - 1e-13 <= pose.position <= max(point.position, to) + 1e-13
      expect pose.slope * chord.slope >= -1e-9 * chord.slope * chord.slope
    }
  }
}

test "it doesn't stop at a point on its way, even between two steep stretches" {
  curve = through([(0.0, 0.0), (30.0, 45.0), (90.0, 46.0), (150.0, 47.0), (180.0, 100.0)])
  expect curve.pose_at(each(30.0, 90.0, 150.0)).slope >= 1.0 / 120.0
}

test "a move from rest to rest is no harder to follow than a cycloidal cam" {
  (from, width) = (each(20.0, 300.0, 359.9999999995), each(1.1e-9, 1e-4, 120.0, 300.0))
  (to, rise) = (from + width, each(100.0, -1e9, 1e-6))
  curve = through([(from - 10.0, 5.0), (from, 5.0), (to, 5.0 + rise), (to + 10.0, 5.0 + rise)])
  for pose in poses_between(curve, from, to) {
    expect -1e-9 <= pose.slope / (rise / width) <= 2.0
    expect pose.bend.abs() <= 2.0 * pi * rise.abs() / (width * width)
  }
}

test "many points on a wave give that wave, if its peaks are among them" {
  curve =
    through(List.filled_by(720, i => (F64(i) / 2.0, 50.0 * (F64(i) / 2.0).to_radians().sin())))
  for angle in [0.1, 77.7, 90.2, 359.9] {
    (pose, wave) = (curve.pose_at(angle), 50.0 * angle.to_radians().sin())
    expect pose.position.is_near(wave, 1e-8)
    expect pose.bend.is_near(-wave * (pi / 180.0).powi(2), 1e-6)
  }
}
