// The recommended speed.

import ./bottles { home, labeler, points_at, press, roomy, stroke, travel, wine }
import ./helpers {
  curve_of, dwelling, knot_angles, largest, position_at, reaching, recommended, taught,
  with_some_dwells,
}
import ./model { Model, Sketch, points_of }
import ./scatter { scaled, scatter }
import /cam { Cam }
import /src/limits { Limits }
import /src/motion { Motion }

// Expects the arm just to reach a limit at the recommended speed, at one of these angles.
fn expect_limit_reached(cam: Cam, angles: [F64], limits: Limits, least_gap: F64) {
  motions = angles.map(angle => cam.follow(angle, recommended(cam)))
  speed = largest(motions.map(motion => motion.speed)) / limits.max_speed
  acceleration = largest(motions.map(motion => motion.acceleration)) / limits.max_acceleration

  // The knot at the steepest place is rounded to an angle that's up to 6e-14 degrees away. That
  // raises the bound on the slope, by a share that depends on the width of the piece.
  shortfall = 1.0 - 1e-9 - max(speed, acceleration.sqrt())
  expect -1e-14 <= shortfall <= 1e-14 + 3e-13 / least_gap
}

test "teaching returns the recommended speed" {
  var cam = Cam()
  expect cam.max_rpm() is none
  rpm = cam.teach(stroke, roomy)
  expect cam.max_rpm() == rpm
}

test "the speed is set by whichever limit is reached first" {
  // At 30 rpm, the stroke peaks at 135 mm/s and 540 mm/s².
  by_speed = Limits { ..roomy, max_speed: 270.0, max_acceleration: 1e6 }
  expect recommended(taught(stroke, by_speed)).is_near(60.0, 1e-6)

  by_acceleration = Limits { ..roomy, max_speed: 1e6, max_acceleration: 4860.0 }
  expect recommended(taught(stroke, by_acceleration)).is_near(90.0, 1e-6)
}

test "the recommended speed is a billionth below the exact one" {
  (limits, exact) = each(
    (Limits { ..roomy, max_speed: 270.0, max_acceleration: 1e6 }, 60.0),
    (Limits { ..roomy, max_speed: 1e6, max_acceleration: 4860.0 }, 90.0),
  )

  expect (recommended(taught(stroke, limits)) / exact).is_near(1.0 - 1e-9, 1e-14)
}

test "an arm that never moves can follow any speed" {
  limits =
    each(travel(5.0, 5.0), Limits { ..travel(5.0, 5.0), max_speed: 1e-9, max_acceleration: 1e-9 })

  cam = taught(points_at([(10.0, 5.0), (20.0, 5.0), (300.0, 5.0)]), limits)
  expect cam.max_rpm() == 1e9
  expect cam.follow(15.0, 1e9) == Motion { position: 5.0, speed: 0.0, acceleration: 0.0 }
}

test "at the recommended speed, the model just reaches a limit" (sketch: Sketch, a: u8, b: u16) {
  limits = Limits { ..roomy, max_speed: F64(a) + 1.0, max_acceleration: F64(b) + 1.0 }
  sketched = points_of(sketch)
  if sketched.all(point => point.position == sketched[0].position) { return }

  model = Model(sketched)
  (slopes, bends) = (model.range(1), model.range(2))
  rate = recommended(taught(sketched, limits)) * 360.0 / 60.0
  speed = max(-slopes.0, slopes.1) * rate
  acceleration = max(-bends.0, bends.1) * rate * rate
  expect max(speed / limits.max_speed, acceleration / limits.max_acceleration).is_near(1.0, 1e-6)
}

test "among uneven points, the arm just reaches a limit at the recommended speed" (seed: Int) {
  least_gap = each(0.5, 1e-3, 1e-9)
  uneven = reaching(scatter(seed, 200, least_gap), 100.0)
  limits = Limits { ..roomy, max_speed: each(1e-3, 1e9), max_acceleration: 1e6 }
  cam = taught(uneven, limits)
  if recommended(cam) == 1e9 { return }

  expect_limit_reached(cam, curve_of(uneven).knots.map(knot => knot.angle), limits, least_gap)
}

test "with dwells, the arm just reaches a limit at the recommended speed" (seed: Int) {
  least_gap = each(0.5, 1e-3, 1e-9)
  limits = Limits { ..roomy, max_speed: each(1e-3, 1e9), max_acceleration: 1e6 }
  cam = with_some_dwells(scaled(scatter(seed, 40, least_gap), 100.0), seed, limits)
  if recommended(cam) == 1e9 { return }

  expect_limit_reached(cam, knot_angles(cam), limits, least_gap)
}

test "teaching more points can slow the line, by as much as README.md says" {
  plain = dwelling([home, press])
  added = List.filled_by(24, i => (15.0 * F64(i), position_at(plain, 15.0 * F64(i))))
  expect recommended(plain).round() == 96.0
  expect recommended(dwelling([home, press], added)).round() == 69.0

  sparse = taught(wine, labeler())
  readings = List.filled_by(180, i => (2.0 * F64(i), position_at(sparse, 2.0 * F64(i)).round_to(1)))
  expect recommended(sparse).round() == 150.0
  expect recommended(taught(points_at(readings), labeler())).round() == 63.0
}
