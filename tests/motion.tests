// The motion that `follow` returns: its units, its path, and that it has no jolt.

import ./bottles { home, labeler, points_at, press, roomy, stroke, travel, wine }
import ./helpers { dwelling, knot_angles, largest, reaching, taught, with_some_dwells }
import ./model { Model, Sketch, points_of }
import ./scatter { angles_between, crowded, scaled, scatter }
import /src/motion { Motion }

fn Motion.is_near(self, other: Motion, tolerance: F64) -> Bool {
  @position.is_near(other.position, tolerance)
    and @speed.is_near(other.speed, tolerance)
    and @acceleration.is_near(other.acceleration, tolerance)
}

// Expects an acceleration that changes steadily, for `time` seconds, to take one motion to the
// other.
fn expect_one_cubic(
  from: Motion,
  to: Motion,
  time: F64,
  speed_tolerance: F64,
  position_tolerance: F64,
) {
  gain = time * (from.acceleration + to.acceleration) / 2.0
  distance = time * (from.speed + to.speed) / 2.0
    - time * time * (to.acceleration - from.acceleration) / 12.0
  expect (to.speed - from.speed).is_near(gain, speed_tolerance)
  expect (to.position - from.position).is_near(distance, position_tolerance)
}

test "the motion is in millimeters and seconds" {
  // At 30 rpm, the way out takes one second.
  expected = Motion { position: 14.0625, speed: 101.25, acceleration: 270.0 }
  expect taught(stroke).follow(each(45.0, 405.0, -315.0), 30.0).is_near(expected, 1e-9)
}

test "running backward reverses only the speed" {
  expected = Motion { position: 14.0625, speed: -101.25, acceleration: 270.0 }
  expect taught(stroke).follow(45.0, -30.0).is_near(expected, 1e-9)
}

test "the arm is exactly still while the shaft is" {
  motion = taught(wine, labeler()).follow(90.0, 0.0)
  expect motion.position.is_near(57.5, 1e-9) and motion.speed == 0.0 and motion.acceleration == 0.0
}

test "a running total of the shaft's angle gives the same motion on every revolution" {
  turned = 360.0 * each(28.0, 1e3, 1e6, 1e9, 1e12) * each(1.0, -1.0)
  cam = taught(stroke)
  for angle in [0.0, 45.25, 180.0, 359.75] {
    expect cam.follow(turned + angle, 30.0) == cam.follow(angle, 30.0)
  }

  later = taught(points_at([(turned, 0.0), (turned + 180.0, 90.0)]))
  expect later.follow(45.0, 30.0) == cam.follow(45.0, 30.0)
}

test "the arm is exactly at each taught point" (sketch: Sketch, rpm: i8) {
  cam = taught(points_of(sketch))
  for point in points_of(sketch) {
    expect cam.follow(point.angle, F64(rpm)).position == point.position
  }
}

test "without dwells, the motion is the model's" (sketch: Sketch) {
  (cam, model) = (taught(points_of(sketch)), Model(points_of(sketch)))
  for step in 0..100 {
    angle = F64(step) * 3.6
    expected = Motion {
      position: model.derivative(0, angle),
      speed: model.derivative(1, angle) * 6.0,
      acceleration: model.derivative(2, angle) * 36.0,
    }

    expect cam.follow(angle, 1.0).is_near(expected, 1e-6)
  }
}

test "a curve through uneven points is the model's" (seed: Int) {
  uneven = scaled(scatter(seed, 24, 0.01), 100.0)
  (cam, model) = (taught(uneven, travel(-1e9, 1e9)), Model(uneven))
  angles = angles_between(uneven, 4)
  motions = angles.map(angle => cam.follow(angle, 1.0 / 6.0))
  for order, values in [
    motions.map(m => m.position),
    motions.map(m => m.speed),
    motions.map(m => m.acceleration),
  ] {
    tolerance = 1e-8 * max(largest(values), 1e-4)
    for i, angle in angles {
      expect values[i].is_near(model.derivative(order, angle), tolerance)
    }
  }
}

test "nothing jumps at a taught point, or where revolutions join" (sketch: Sketch) {
  cam = taught(points_of(sketch))
  for angle in points_of(sketch).map(point => point.angle) + [0.0, 360.0, -360.0] {
    for rpm in [1.0, -1.0] {
      expect cam.follow(angle - 1e-11, rpm).is_near(cam.follow(angle + 1e-11, rpm), 1e-5)
    }
  }
}

test "nothing jumps at the last angle before the first taught point" {
  first = each(1e-300, 0.1, 20.0, 170.0)
  cam = taught(points_at([(first, 10.0), (first + 60.0, 50.0), (first + 180.0, 90.0)]))
  expect cam.follow(first.nextafter(0.0), 30.0).is_near(cam.follow(first, 30.0), 1e-9)
}

test "there's no jolt at either end of a dwell" {
  angle = each(330.0 - 1e-6, 30.0 + 1e-6, 150.0 - 1e-6, 210.0 + 1e-6)
  motion = dwelling([home, press]).follow(angle, 80.0)
  expect motion.speed.abs() < 0.001 and motion.acceleration.abs() < 1.0
}

test "among crowded points, the motion that's returned is the one that the positions make" (
  seed: Int,
) {
  close = reaching(crowded(seed), 100.0)
  cam = taught(close)

  // These angles are before the last point, so that no rounding comes from wrapping them.
  angles = angles_between(close, 3).filter(angle => angle <= close[close.size - 1].angle)
  motions = angles.map(angle => cam.follow(angle, 1.0 / 6.0))
  top_speed = largest(motions.map(motion => motion.speed))
  for i in 1..angles.size {
    (from, to, time) = (motions[i - 1], motions[i], angles[i] - angles[i - 1])
    expect_one_cubic(from, to, time, 1e-12 * top_speed, 1e-12 * (100.0 + time * top_speed))
  }
}

test "among crowded dwells, the motion that's returned is the one that the positions make" (
  seed: Int,
) {
  cam = with_some_dwells(scaled(scatter(seed, 40, each(0.5, 1e-9)), 100.0), seed, roomy)

  // These angles are on the first revolution, so that no rounding comes from wrapping them.
  knots = knot_angles(cam).filter(angle => angle < 360.0)
  for i in 1..knots.size {
    middle = (knots[i - 1] + knots[i]) / 2.0
    for (a, b) in [(knots[i - 1], middle), (middle, knots[i])] {
      (from, to, time) = (cam.follow(a, 1.0 / 6.0), cam.follow(b, 1.0 / 6.0), b - a)
      nearby = knots[max(i - 4, 0)..min(i + 4, knots.size)]
      top_speed = largest(nearby.map(angle => cam.follow(angle, 1.0 / 6.0).speed))
      expect_one_cubic(from, to, time, 1e-12 * top_speed, 1e-12 * 100.0)
    }
  }
}
