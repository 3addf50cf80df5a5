// Tests of the calls as a whole, and of the numbers that they refuse. tests/ has a file for each
// other subject: motion, travel, speed, least_gap, dwelling and trim.

import ./src/curve { Curve }
import ./tests/bottles { bulge, dwell, labeler, points_at, roomy, stroke, travel, wine }
import ./tests/helpers {
  dwelling, just_beyond, knot_angles, overshoot_of, recommended, still_at, taught,
}

// Only this file can see inside a cam.
pub fn curve_in(cam: Cam) -> Curve { (cam.profile else panic("it was taught")).curve }

// Points that are as close together and as far apart as they can be, and some that are worse.
const awkward_angles = [0.0, -0.0, 1e-300, 1.1e-9, 2.2e-9, 1e-4, 180.0, -1.1e-9, -1e-13, 1e300]
const awkward_positions = [0.0, 5e-324, 1e-9, 1.0, -1.0, 1e9, -1e9]

test "with no dwells, teach_with_dwells does the same as teach" {
  var cam = Cam()
  expect cam.teach_with_dwells(wine, [], labeler()) == recommended(taught(wine, labeler()))
  expect cam == taught(wine, labeler())
  expect dwelling([]) fails :no_points
}

test "a refused curve leaves the previous one in use, with its own travel and speed" {
  var cam = taught(stroke)
  before = (cam.follow(135.0, 30.0), cam.max_rpm())
  expect cam.teach(bulge(0.0), travel(0.0, 10.0)) fails :overshoot(_)
  expect cam.teach([], roomy) fails :no_points
  expect (cam.follow(135.0, 30.0), cam.max_rpm()) == before

  _ = cam.teach(bulge(0.0), roomy)
  expect cam.follow(180.0, 30.0).position.is_near(112.5, 1e-9)
}

test "an impossible travel is refused" {
  (low, high) = each((90.0, 0.0), (F64.nan(), 90.0), (0.0, F64.nan()), (0.0, F64.infinity()))
  expect taught(stroke, travel(low, high)) fails :bad_travel
}

test "an impossible speed or acceleration limit is refused" {
  bad = each(0.0, -1.0, 1e-10, 2e9, F64.nan(), F64.infinity())
  expect taught(stroke, Limits { ..roomy, max_speed: bad }) fails :bad_max_speed
  expect taught(stroke, Limits { ..roomy, max_acceleration: bad }) fails :bad_max_acceleration
}

test "a speed or acceleration limit may be from 1e-9 to 1e9, and no further" {
  (edge, outside) = each((1e-9, 1e-9.nextafter(0.0)), (1e9, just_beyond(1e9)))
  expect taught(stroke, Limits { ..roomy, max_speed: edge, max_acceleration: edge }) succeeds
  expect taught(stroke, Limits { ..roomy, max_speed: outside }) fails :bad_max_speed
  expect taught(stroke, Limits { ..roomy, max_acceleration: outside }) fails :bad_max_acceleration
}

test "a position, an end of the travel and a shaft speed may reach ±1e9, and no further" {
  (edge, widest) = (each(1e9, -1e9), travel(-1e9, 1e9))
  cam = taught(points_at([(0.0, edge)]), widest)
  expect cam.follow(0.0, edge).position == edge
  expect cam.follow(0.0, just_beyond(edge)) fails :bad_rpm
  expect taught(points_at([(0.0, just_beyond(edge))]), widest) fails :bad_point(0)
  expect taught(stroke, travel(just_beyond(-1e9), 1e9)) fails :bad_travel
  expect taught(stroke, travel(-1e9, just_beyond(1e9))) fails :bad_travel
}

test "a cam that can't answer says why" {
  expect Cam().follow(0.0, 0.0) fails :not_taught

  bad = each(F64.nan(), F64.infinity(), -F64.infinity())
  expect taught(stroke).follow(bad, 1.0) fails :bad_angle
  expect taught(stroke).follow(1.0, bad) fails :bad_rpm
  expect taught(stroke).follow(1.0, 2e9) fails :bad_rpm
}

test "a missing curve is reported before a bad angle, and that before a bad shaft speed" {
  expect Cam().follow(F64.nan(), F64.nan()) fails :not_taught
  expect taught(wine, labeler()).follow(F64.nan(), F64.nan()) fails :bad_angle
}

test "awkward points are either refused or followed safely" (picks: List<(u8, u8)>, is_slow: Bool) {
  awkward = picks.first_items(6).map(((a, p)) => Point {
    angle: awkward_angles[a % awkward_angles.size],
    position: awkward_positions[p % awkward_positions.size],
  })

  rate = if is_slow { 1e-9 } else { 1e9 }
  limits = Limits { ..travel(-1e9, 1e9), max_speed: rate, max_acceleration: rate }
  cam = taught(awkward, limits) catch refusal {
    expect refusal is :no_points | :conflicting_points(_) | :overshoot(_)
    return
  }

  for angle in awkward_angles[..] + [5e-10, 90.0, 270.0] {
    motion = cam.follow(angle, -recommended(cam))
    expect motion.position.abs() <= 1e9
    expect motion.speed.abs() <= rate and motion.acceleration.abs() <= rate
    expect cam.follow(angle, 1e9).acceleration.is_finite()
  }
}

test "awkward dwells are either refused or followed safely" (
  picks: List<(u8, u8, u8)>,
  is_slow: Bool,
) {
  angles = picks.map(pick => awkward_angles[pick.0 % awkward_angles.size])
  ends = picks.map(pick => awkward_angles[pick.1 % awkward_angles.size])
  positions = picks.map(pick => awkward_positions[pick.2 % awkward_positions.size])
  dwells = List.filled_by(min(picks.size, each(1, 2)), i => dwell(angles[i], ends[i], positions[i]))
  pairs = List.filled_by(min(picks.size, 4), i => (angles[i], positions[i]))

  rate = if is_slow { 1e-9 } else { 1e9 }
  limits = Limits { ..travel(-1e9, 1e9), max_speed: rate, max_acceleration: rate }
  cam = dwelling(dwells, pairs, limits) catch refusal {
    expect refusal is :no_points | :bad_dwell(_) | :overlapping_dwells(_) | :conflicting_points(_)
    return
  }

  for d in dwells { expect cam.follow(d.end_angle, 1e9) == still_at(d.position) }
  for angle in knot_angles(cam) + [5e-10, 90.0, 270.0] {
    motion = cam.follow(angle, -recommended(cam))
    expect motion.speed.abs() <= rate and motion.acceleration.abs() <= rate
    expect cam.follow(angle, 1e9).acceleration.is_finite()
  }
}

test "the steepest curve that can be taught is refused, and doesn't overflow" {
  zigzag = List.filled_by(each(2, 3, 4, 50), i => Point {
    angle: F64(i) * 1.0001e-9,
    position: if i % 2 == 0 { 1e9 } else { -1e9 },
  })

  overshoot = overshoot_of(zigzag, travel(-1e9, 1e9)) else panic("it's refused")
  expect 0.0 <= overshoot.angle < 360.0 and 1e9 < overshoot.position.abs() < 1e34
}
