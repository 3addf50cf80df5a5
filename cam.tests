import ./tests/model { Sketch, points_of }

fn points(pairs: [(F64, F64)]) -> List<Point> {
  pairs.map(((angle, position)) => Point { angle, position })
}

fn taught(taught_points: [Point]) -> Cam {
  var cam = Cam()
  cam.teach(taught_points)
  cam
}

// Goes out by 90 mm in half a revolution, as 90 * (3t² - 2t³), and comes back the same way.
const stroke = points([(0.0, 0.0), (180.0, 90.0)])

fn Motion.is_near(self, other: Motion, tolerance: F64) -> Bool {
  @position.is_near(other.position, tolerance)
    and @speed.is_near(other.speed, tolerance)
    and @acceleration.is_near(other.acceleration, tolerance)
}

test "the motion is in millimeters and seconds" {
  // At 30 rpm, the way out takes one second.
  expected = Motion { position: 14.0625, speed: 101.25, acceleration: 270.0 }
  expect taught(stroke).follow(each(45.0, 405.0, -315.0), 30.0).is_near(expected, 1e-9)
}

test "running backward reverses only the speed" {
  expected = Motion { position: 14.0625, speed: -101.25, acceleration: 270.0 }
  expect taught(stroke).follow(45.0, -30.0).is_near(expected, 1e-9)
}

test "the arm is exactly at each taught point" (sketch: Sketch, rpm: i8) {
  cam = taught(points_of(sketch))
  for point in points_of(sketch) {
    expect cam.follow(point.angle, F64(rpm)).position == point.position
  }
}

test "nothing jumps at a taught point, or where revolutions join" (sketch: Sketch) {
  cam = taught(points_of(sketch))
  for angle in points_of(sketch).map(point => point.angle) + [0.0, 360.0, -360.0] {
    for rpm in [1.0, -1.0] {
      expect cam.follow(angle - 1e-11, rpm).is_near(cam.follow(angle + 1e-11, rpm), 1e-5)
    }
  }
}

test "a cam that can't answer says why" {
  expect Cam().follow(0.0, 0.0) fails :not_taught

  bad = each(F64.nan(), F64.infinity(), -F64.infinity())
  expect taught(stroke).follow(bad, 1.0) fails :bad_angle
  expect taught(stroke).follow(1.0, bad) fails :bad_rpm
  expect taught(stroke).follow(1.0, 2e9) fails :bad_rpm
}
