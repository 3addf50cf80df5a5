// What the tests of a whole cam share.

import random
import ./bottles { dwell, labeler, points_at, roomy }
import ./scatter { scaled }
import /cam { Cam, curve_in }
import /src/curve { Curve }
import /src/dwells { Dwell }
import /src/fitting { curve_through }
import /src/limits { Limits }
import /src/motion { Motion }
import /src/points { Point, in_shaft_order }
import /src/refusal { Neighbors, Overshoot, Refusal }

// Making a cam

pub fn taught(taught_points: [Point], limits: Limits = roomy) -> Cam {
  var cam = Cam()
  _ = cam.teach(taught_points, limits)
  cam
}

pub fn dwelling(dwells: [Dwell], pairs: [(F64, F64)] = [], limits: Limits = labeler()) -> Cam {
  var cam = Cam()
  _ = cam.teach_with_dwells(points_at(pairs), dwells, limits)
  cam
}

// Teaches rising points, apart from some pairs in a row, which become the ends of dwells.
pub fn with_some_dwells(drawn: [Point], seed: Int, limits: Limits) -> Cam {
  var rng = random.new(seed), dwells = List<Dwell>(), others = List<(F64, F64)>()
  for pair in drawn.chunks(2) {
    if pair is [from, to] and (dwells.is_empty() or rng.chance(0.4)) {
      dwells.push(dwell(from.angle, to.angle, from.position))
    } else {
      others.extend(pair.map(point => (point.angle, point.position)))
    }
  }

  dwelling(dwells, others, limits)
}

pub fn with_trim(take cam: Cam, trim: F64) -> Cam {
  cam.set_trim(trim)
  cam
}

pub fn refusal_of(teach: fn() -> Cam fails Refusal) -> Refusal? {
  _ = teach() catch refusal { return refusal }
  none
}

pub fn overshoot_of(taught_points: [Point], limits: Limits) -> Overshoot? {
  _ = taught(taught_points, limits) catch Refusal.overshoot(overshoot) { return overshoot }
  none
}

// Asking it

pub fn recommended(cam: Cam) -> F64 { cam.max_rpm() else panic("it was taught") }

pub fn position_at(cam: Cam, angle: F64) -> F64 { cam.follow(angle, 100.0).position }

// Returns the motion at 80 rpm, in 1,200 steps from one angle to the other.
pub fn sweep(cam: Cam, from: F64, to: F64) -> List<Motion> {
  List.filled_by(1201, i => cam.follow(from + (to - from) * F64(i) / 1200.0, 80.0))
}

pub fn knot_angles(cam: Cam) -> List<F64> { curve_in(cam).knots.map(knot => knot.angle) }

// Comparing its answers

pub fn still_at(position: F64) -> Motion { Motion { position, speed: 0.0, acceleration: 0.0 } }

pub fn too_close(first_angle: F64, second_angle: F64) -> Refusal {
  :too_close(Neighbors { first_angle, second_angle })
}

pub fn are_at(pair: Neighbors?, first_angle: F64, second_angle: F64) -> Bool {
  pair is some(named)
    and named.first_angle.is_near(first_angle, 1e-9)
    and named.second_angle.is_near(second_angle, 1e-9)
}

// Returns the next number that's further from zero.
pub fn just_beyond(x: F64) -> F64 { x.nextafter(2.0 * x) }

pub fn largest(values: [F64]) -> F64 { values.map(value => value.abs()).max() else 0.0 }

// Looking at a spline without a cam

// Returns the curve that `teach` would judge, even if it would refuse it.
pub fn curve_of(taught_points: [Point], limits: Limits = roomy) -> Curve {
  curve_through(in_shaft_order(taught_points), :spline, limits.checked())
}

pub fn extent_of(curve: Curve) -> (F64, F64) {
  positions = curve.knots.map(knot => knot.pose.position)
  (positions.min() else panic("there's a knot"), positions.max() else panic("there's a knot"))
}

// Returns the points, scaled so that their curve reaches about this far from zero.
pub fn reaching(taught_points: [Point], reach: F64) -> List<Point> {
  (low, high) = extent_of(curve_of(taught_points))
  scaled(taught_points, reach / max(-low, high))
}
