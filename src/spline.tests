import ./points { Point, in_shaft_order }
import /tests/model { Model, Sketch, points_of }

fn spline(points: [Point]) -> Curve { fit(in_shaft_order(points)) }

test "one point gives an arm that stands still" {
  pose = spline([Point { angle: 30.0, position: 7.0 }]).pose_at(each(0.0, 30.0, 200.0))
  expect pose == Pose { position: 7.0, slope: 0.0, bend: 0.0 }
}

test "two opposite points give a smooth step there and back" {
  curve = spline([Point { angle: 0.0, position: 0.0 }, Point { angle: 180.0, position: 90.0 }])

  // That's 90 * (3t² - 2t³), where t goes from 0 to 1 in 180 degrees.
  expect curve.pose_at(45.0).position.is_near(14.0625, 1e-12)
  expect curve.pose_at(90.0).slope.is_near(0.75, 1e-12)
  expect curve.pose_at(270.0).slope.is_near(-0.75, 1e-12)
  expect curve.pose_at(0.0).bend.is_near(1.0 / 60.0, 1e-12)
}

test "many points on a sine wave give that wave" {
  curve = spline(List.filled_by(720, i => {
    angle = F64(i) / 2.0
    Point { angle, position: 50.0 * angle.to_radians().sin() }
  }))

  for angle in [0.1, 77.7, 359.9] {
    expect curve.pose_at(angle).position.is_near(50.0 * angle.to_radians().sin(), 1e-8)
  }
}

test "the spline is the model's" (sketch: Sketch) {
  points = points_of(sketch)
  (curve, model) = (spline(points), Model(points))
  for step in 0..100 {
    angle = F64(step) * 3.6
    pose = curve.pose_at(angle)
    expect pose.position.is_near(model.derivative(0, angle), 1e-6)
    expect pose.slope.is_near(model.derivative(1, angle), 1e-6)
    expect pose.bend.is_near(model.derivative(2, angle), 1e-6)
  }
}
