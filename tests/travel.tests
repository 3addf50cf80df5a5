// Which curves stay inside the travel, without a trim, and what an overshoot names.

import ./bottles { bulge, dwell, home, labeler, stroke, travel, wine }
import ./helpers {
  curve_of, dwelling, extent_of, just_beyond, knot_angles, overshoot_of, reaching, recommended,
  refusal_of, taught, with_some_dwells,
}
import ./model { Model, Sketch, points_of }
import ./scatter { angles_between, crowded, scaled, scatter }
import /src/points { Point }
import /src/refusal { Overshoot }

test "an overshoot between taught points is refused with its angle" {
  (turned_by, angle) = each((0.0, 180.0), (170.0, 350.0), (190.0, 10.0))
  overshoot = overshoot_of(bulge(turned_by), travel(0.0, 112.499999)) else panic("it's refused")
  expect overshoot.angle.is_near(angle, 1e-9) and overshoot.position.is_near(112.5, 1e-9)
}

test "so is one below the travel" {
  dip = bulge(0.0).map(point => Point { ..point, position: -point.position })
  overshoot = overshoot_of(dip, travel(-100.0, 0.0)) else panic("it's refused")
  expect overshoot.angle.is_near(180.0, 1e-9) and overshoot.position.is_near(-112.5, 1e-9)
}

test "a curve is refused just when the model leaves the travel" (sketch: Sketch) {
  sketched = points_of(sketch)
  model = Model(sketched)
  (low, high) = model.range(0)
  expect overshoot_of(sketched, travel(low - 1e-5, high + 1e-5)) is none

  for (limits, extreme) in [(travel(low + 1e-5, 1e6), low), (travel(-1e6, high - 1e-5), high)] {
    overshoot = overshoot_of(sketched, limits) else panic("it's refused")
    expect 0.0 <= overshoot.angle < 360.0 and overshoot.position.is_near(extreme, 1e-5)
    expect model.derivative(0, overshoot.angle).is_near(extreme, 1e-5)
  }
}

test "among crowded points, an overshoot is exactly on the curve, and is the furthest" (seed: Int) {
  close = reaching(crowded(seed), each(1e-3, 100.0, 1e8))
  (low, high) = extent_of(curve_of(close))
  limits = each(travel(low + (high - low) / 4.0, 1e9), travel(-1e9, high - (high - low) / 4.0))
  if high - low < 1e-8 { return }

  curve = curve_of(close, limits)
  overshoot = overshoot_of(close, limits) else panic("it's refused")
  expect curve.pose_at(overshoot.angle).position == overshoot.position

  outward = if overshoot.position < limits.min_position { -1.0 } else { 1.0 }
  for angle in angles_between(close, 8) {
    further = outward * (curve.pose_at(angle % 360.0).position - overshoot.position)
    expect further <= 1e-8 * max(-low, high)
  }
}

test "a dwell outside the travel is an overshoot inside that dwell, and changes nothing" {
  var cam = taught(wine, labeler())
  position = each(121.0, just_beyond(120.0), -5e-324)
  dwells = [home, dwell(150.0, 210.0, position)]
  expect refusal_of(() => dwelling(dwells)) == :overshoot(Overshoot { angle: 150.0, position })
  expect cam.teach_with_dwells([], dwells, labeler()) fails :overshoot(_)

  motion = cam.follow(90.0, 100.0)
  expect recommended(cam).to_fixed(1) == "150.0"
  expect motion.position.is_near(57.5, 1e-9) and motion.speed.is_near(600.0, 1e-9)
}

test "of the points and dwells that are outside the travel, the furthest is named" {
  expect refusal_of(
    () => dwelling([home, dwell(150.0, 210.0, 121.0)], [(90.0, 122.0), (-90.0, -3.0)])
  ) == :overshoot(Overshoot { angle: 270.0, position: -3.0 })
}

test "without a trim, a taught point gets no allowance for rounding" {
  expect overshoot_of(stroke, travel(0.0, 90.0 - 1e-12)) is not none
  expect overshoot_of(stroke, travel(1e-12, 90.0)) is not none
}

test "between taught points, the allowance for rounding is a billionth of a millimeter" {
  high = 112.5 - 0.99e-9
  expect taught(bulge(0.0), travel(0.0, high)).follow(180.0, 1.0).position == high
  expect overshoot_of(bulge(0.0), travel(0.0, 112.5 - 1.01e-9)) is not none
}

test "a curve may use all of the travel" {
  turned_by = F64(each(0..50)) * 7.3
  wave = [0.1, 50.2, 100.3, 50.2]
  cam = taught(
    List.filled_by(4, i => Point { angle: turned_by + 90.0 * F64(i), position: wave[i] }),
    travel(0.1, 100.3),
  )

  for offset in [-1e-7, 0.0, 1e-7] {
    expect cam.follow(turned_by + offset, 1.0).position >= 0.1
    expect cam.follow(turned_by + 180.0 + offset, 1.0).position <= 100.3
  }

  expect overshoot_of(bulge(turned_by), travel(0.0, 112.5)) is none
}

test "so may one on a travel that's too long for the allowance to cover its rounding" {
  (turned_by, top) = (F64(each(0..40)) / 4.0, each(1e8, 1e9))
  wave = [0.0, 0.439 * top, top, 0.439 * top]
  touching = List.filled_by(4, i => Point { angle: turned_by + 90.0 * F64(i), position: wave[i] })
  expect overshoot_of(touching, travel(0.0, top)) is none
}

test "among crowded points, a curve that fills its travel is accepted, with few cuts" (seed: Int) {
  reach = each(100.0, 1e6, 9e8)
  close = reaching(crowded(seed), reach)
  (low, high) = extent_of(curve_of(close))

  // On a long travel, the positions' own rounding is more than the allowance.
  limits = travel(low - 1e-15 * reach, high + 1e-15 * reach)
  expect overshoot_of(close, limits) is none
  expect curve_of(close, limits).knots.size <= 4 * close.size + 200
}

test "a peak that uses up the whole allowance isn't cut at every float" (seed: Int) {
  // The peak is moved to 0 mm, where positions are much finer than their rounding errors.
  uneven = scaled(scatter(seed, 5, 10.0), 100.0)
  peak = extent_of(curve_of(uneven)).1
  lowered = uneven.map(point => Point { ..point, position: point.position - peak })
  limits = travel(-1e6, extent_of(curve_of(lowered)).1 - 1e-9)
  expect curve_of(lowered, limits).knots.size <= 4 * lowered.size
}

test "dwells and points may be at the very ends of a travel of any length" (seed: Int) {
  (low, high) = each(
    (0.0, 120.0),
    (0.1, 100.3),
    (-1e6, 1e6),
    (0.0, 1e9),
    (16_777_216.0, 16_777_216.5),
    (-1e9, 1e9),
    (1e9 - 1.0, 1e9),
  )
  drawn = scatter(seed, 12, each(0.5, 1e-9)).map(point => Point {
    ..point,
    position: (low + (high - low) * (0.5 + point.position)).clamp(low, high),
  })

  cam = with_some_dwells(drawn, seed, travel(low, high))
  expect knot_angles(cam).size <= 14 * drawn.size
}
