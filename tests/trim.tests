// The trim: what it does to the motion, and how it's held to the travel.

import random
import ./bottles {
  bulge, dwell, home, labeler, labeler_on, points_at, press, roomy, travel, wine, wine_and,
}
import ./helpers {
  are_at, dwelling, extent_of, just_beyond, knot_angles, position_at, reaching, recommended,
  still_at, sweep, taught, with_trim,
}
import ./model { Model, Sketch, points_of }
import ./scatter { angles_between, crowded, scaled, scatter }
import /cam { Cam, curve_in }
import /src/limits { Limits }
import /src/motion { Motion }
import /src/points { Point }
import /src/refusal { Overshoot, Refusal, TrimRefusal }

// These are 3.2 mm inside a travel of 5 to 115, but 8.2 - 3.2 rounds to just under 5.
const inset_dwells = [dwell(330.0, 30.0, 8.2), dwell(150.0, 210.0, 111.8)]

fn wine_with(trim: F64) -> Cam { with_trim(taught(wine, labeler()), trim) }

fn Overshoot.is_at(self, angle: F64, position: F64) -> Bool {
  @angle.is_near(angle, 1e-9) and @position.is_near(position, 1e-9)
}

fn overshoot_of_trim(edit cam: Cam, trim: F64) -> Overshoot? {
  cam.set_trim(trim) catch TrimRefusal.overshoot(overshoot) { return overshoot }
  none
}

// Teaches rising points in either way. With dwells, the first two become the ends of one.
fn teach_drawn(edit cam: Cam, drawn: [Point], has_dwell: Bool, limits: Limits) -> Overshoot? {
  {
    if has_dwell and drawn is [from, to, ..] {
      _ = cam.teach_with_dwells(drawn[2..], [dwell(from.angle, to.angle, from.position)], limits)
    } else {
      _ = cam.teach(drawn, limits)
    }
  } catch Refusal.overshoot(overshoot) {
    return overshoot
  }

  none
}

// Setting a trim

test "a trim is added to the arm's position, and leaves its speed alone" {
  (cam, direction) = (wine_with(2.5), each(1.0, -1.0))
  expect cam.trim() == 2.5 and recommended(cam).to_fixed(1) == "150.0"
  expect position_at(cam, 0.0) == 12.5 and position_at(cam, 180.0) == 107.5

  motion = cam.follow(90.0, 100.0 * direction)
  expect motion.position.is_near(60.0, 1e-9) and motion.speed.is_near(600.0 * direction, 1e-9)
}

test "a trim replaces the one before, and trims don't pile up" {
  untrimmed = taught(wine, labeler())
  var cam = with_trim(wine_with(2.5), -1.0)
  expect cam.trim() == -1.0 and position_at(cam, 90.0).is_near(56.5, 1e-9)

  for _ in 0..1000 {
    cam.set_trim(0.1)
    cam.set_trim(-0.3)
  }

  cam.set_trim(0.0)
  for angle in 0..360 {
    expect cam.follow(F64(angle), 100.0) == untrimmed.follow(F64(angle), 100.0)
  }
}

test "a trim may be set before any curve is taught" {
  var cam = Cam()
  expect cam.trim() == 0.0
  cam.set_trim(3.0)
  expect cam.max_rpm() is none
  expect cam.follow(0.0, 0.0) fails :not_taught

  expect cam.teach(wine, labeler()).to_fixed(1) == "150.0"
  expect position_at(cam, 0.0) == 13.0 and position_at(cam, 180.0) == 108.0
}

test "a trim stays in force when dwells are taught, and moves them too" {
  var cam = wine_with(1.5)
  dwells = [dwell(330.0, 30.0, 5.0), dwell(150.0, 210.0, 105.0)]
  expect cam.teach_with_dwells([], dwells, labeler()).to_fixed(1) == "96.0" and cam.trim() == 1.5
  for angle in [330.0, 0.0, 30.0] { expect cam.follow(angle, 80.0) == still_at(6.5) }
  for angle in [150.0, 180.0, 210.0] { expect cam.follow(angle, 80.0) == still_at(106.5) }

  motion = cam.follow(90.0, 80.0)
  expect motion.position.is_near(56.5, 1e-9) and motion.speed.is_near(750.0, 1e-9)
}

test "teaching again doesn't add the trim again, and each cam has its own" {
  var cam = wine_with(2.0)
  expect cam.teach(wine_and([(420.1, 30.0)]), labeler()) fails :too_close(pair)
    and are_at(pair, 60.0, 60.1)
  expect position_at(cam, 90.0).is_near(59.5, 1e-9)

  _ = cam.teach(wine, labeler())
  expect position_at(cam, 90.0).is_near(59.5, 1e-9)

  second = taught(wine, labeler())
  expect second.trim() == 0.0 and position_at(second, 90.0).is_near(57.5, 1e-9)
}

test "a bad trim is refused, and changes nothing" {
  bad = each(2e9, just_beyond(1e9), F64.nan(), F64.infinity()) * each(1.0, -1.0)
  var untaught = Cam(), cam = wine_with(2.0)
  expect untaught.set_trim(bad) fails :bad_trim
  expect untaught.trim() == 0.0

  expect cam.set_trim(bad) fails :bad_trim
  expect cam.trim() == 2.0 and position_at(cam, 90.0).is_near(59.5, 1e-9)
}

test "a trim may reach ±1e9" {
  edge = each(1e9, -1e9)
  var cam = with_trim(Cam(), edge)
  _ = cam.teach(points_at([(0.0, -edge)]), labeler())
  expect cam.trim() == edge and position_at(cam, 90.0) == 0.0
}

test "after any run of trims and curves, a cam is like a new one that got only the last" (
  seed: Int,
) {
  var rng = random.new(seed), cam = Cam(), untrimmed = Cam(), trim = 0.0
  bottles =
    List.filled_by(3, i => reaching(scatter(rng.below(1 << 40), 12, 0.5), 30.0 * F64(i + 1)))
  var last: (Int, Bool, Limits)? = none
  for _ in 0..20 {
    if rng.chance(0.5) {
      wanted = 3.7 * F64(rng.between(-10, 10))
      if overshoot_of_trim(edit cam, wanted) is none { trim = wanted }
    } else {
      (bottle, has_dwell) = (rng.below(3), rng.chance(0.5))
      limits = travel(-50.0 - 50.0 * rng.float(), 50.0 + 50.0 * rng.float())
      if teach_drawn(edit cam, bottles[bottle], has_dwell, limits) is none {
        last = (bottle, has_dwell, limits)
        expect teach_drawn(edit untrimmed, bottles[bottle], has_dwell, roomy) is none
      }
    }

    expect cam.trim() == trim
    (bottle, has_dwell, limits) = last else continue
    var fresh = with_trim(Cam(), trim)
    expect teach_drawn(edit fresh, bottles[bottle], has_dwell, limits) is none
    expect cam == fresh and cam.max_rpm() == untrimmed.max_rpm()

    for angle in knot_angles(untrimmed) + angles_between(bottles[bottle], 3) {
      plain = untrimmed.follow(angle, 80.0)
      expect cam.follow(angle, 80.0) == Motion { ..plain, position: plain.position + trim }
      expect limits.min_position <= plain.position + trim <= limits.max_position
    }
  }
}

// The travel

test "a trim that would leave the travel is refused with the angle, and changes nothing" {
  (trim, angle, position) =
    each((15.5, 180.0, 120.5), (-11.0, 0.0, -1.0), (1e9, 180.0, 1e9 + 105.0))
  var cam = wine_with(2.0)
  expect cam.set_trim(trim) fails :overshoot(place) and place.is_at(angle, position)
  expect cam == wine_with(2.0)
}

test "so is a curve that the trim would take outside" {
  var cam = wine_with(10.0)
  expect cam.teach(bulge(0.0), labeler()) fails :overshoot(place) and place.is_at(180.0, 122.5)
  expect cam.teach_with_dwells([], [home, dwell(150.0, 210.0, 111.0)], labeler()) fails :overshoot(
    end
  ) and end.is_at(150.0, 121.0)
  expect cam == wine_with(10.0)
}

test "without dwells, an overshoot names the curve's peak, though taught points are outside too" {
  var after = taught(bulge(0.0), labeler()), before = with_trim(Cam(), 31.0)
  overshoot = overshoot_of_trim(edit after, 31.0) else panic("it's refused")
  expect overshoot.is_at(180.0, 143.5)
  expect before.teach(bulge(0.0), labeler()) fails :overshoot(place) and place == overshoot
}

test "with dwells, an overshoot names the first on the shaft of the places that are furthest out" {
  (trim, angle, position) = each((11.0, 90.0, 121.0), (-11.0, 30.0, -1.0))
  dwells = [dwell(330.0, 30.0, 10.0), dwell(150.0, 210.0, 60.0)]
  peaks = [(270.0, 110.0), (90.0, 110.0)]
  var after = dwelling(dwells, peaks), before = with_trim(Cam(), trim)
  expect overshoot_of_trim(edit after, trim) == Overshoot { angle, position }
  expect before.teach_with_dwells(points_at(peaks), dwells, labeler()) fails :overshoot(place)
    and place == Overshoot { angle, position }
  expect before.trim() == trim and before.max_rpm() is none
}

test "a curve that only fits because of the trim is accepted, and then needs one" {
  var cam = with_trim(Cam(), -2.0)
  _ = cam.teach_with_dwells([], [dwell(330.0, 30.0, 5.0), dwell(150.0, 210.0, 121.0)], labeler())
  expect cam.set_trim(0.0) fails :overshoot(place) and place.is_at(150.0, 121.0)
  expect cam.follow(180.0, 80.0) == still_at(119.0)
}

test "if the last bottle blocks the next one's trim, a new cam takes both" {
  next_bottle = [dwell(330.0, 30.0, 5.0), dwell(150.0, 210.0, 120.5)]
  var cam = dwelling([home, press])
  expect cam.set_trim(-1.0) fails :overshoot(_)
  expect cam.teach_with_dwells([], next_bottle, labeler()) fails :overshoot(_)

  var second = with_trim(Cam(), -1.0)
  _ = second.teach_with_dwells([], next_bottle, labeler())
  expect position_at(second, 0.0) == 4.0 and position_at(second, 180.0) == 119.5
}

test "a trim is judged by the travel of the curve in use, and not that of one that was refused" {
  var cam = taught(wine, labeler())
  expect cam.teach([], roomy) fails :no_points
  expect cam.set_trim(50.0) fails :overshoot(_)

  _ = cam.teach(wine, roomy)
  expect cam.set_trim(50.0) succeeds
}

test "the same points with other limits keep their motion, and get those limits' speed and travel" {
  var cam = taught(wine, labeler())
  _ = cam.teach(wine, Limits { ..labeler_on(0.0, 106.0), max_speed: 450.0 })
  expect 74.999999 < recommended(cam) < 75.0

  motion = cam.follow(90.0, 100.0)
  expect motion.position.is_near(57.5, 1e-9) and motion.speed.is_near(600.0, 1e-9)
  expect cam.set_trim(2.0) fails :overshoot(place) and place.is_at(180.0, 107.0)
  expect cam.set_trim(1.0) succeeds
}

test "dwells may be taught and trimmed on a travel that's below zero" {
  var cam = dwelling([home, dwell(150.0, 210.0, -100.0)], [], labeler_on(-120.0, 0.0))
  expect 95.999999 < recommended(cam) < 96.0

  direction = each(1.0, -1.0)
  motion = cam.follow(90.0, 80.0 * direction)
  expect motion.position.is_near(-50.0, 1e-9) and motion.speed.is_near(-750.0 * direction, 1e-9)

  cam.set_trim(-20.0)
  expect cam.follow(180.0, 80.0) == still_at(-120.0)
}

test "a trim is refused just when the model, plus the trim, leaves the travel" (sketch: Sketch) {
  (sketched, model) = (points_of(sketch), Model(points_of(sketch)))
  (low, high) = model.range(0)
  var cam = taught(sketched, travel(low - 2.0, high + 3.0))

  for (room, extreme) in [(-2.0, low), (3.0, high)] {
    (inside, outside) = (room * (1.0 - 1e-5), room * (1.0 + 1e-5))
    cam.set_trim(inside)
    overshoot = overshoot_of_trim(edit cam, outside) else panic("it's refused")
    expect overshoot.position.is_near(extreme + outside, 1e-5)
    expect model.derivative(0, overshoot.angle).is_near(extreme, 1e-5)

    for angle in angles_between(sketched, 4) {
      expect position_at(cam, angle).is_near(model.derivative(0, angle) + inside, 1e-6)
    }
  }
}

test "a trim gets the same answer before a curve is taught as after it" (
  seed: Int,
  has_dwell: Bool,
) {
  drawn = reaching(scatter(seed, 24, each(0.5, 1e-9)), 100.0)
  (limits, trim) = (travel(-120.0, 120.0), each(-150.0, -20.0, 0.1, 20.0, 150.0))
  var after = Cam(), before = with_trim(Cam(), trim)
  expect teach_drawn(edit after, drawn, has_dwell, limits) is none

  overshoot = overshoot_of_trim(edit after, trim)
  expect teach_drawn(edit before, drawn, has_dwell, limits) == overshoot
  if overshoot is some(place) {
    expect place.position.abs() > 120.0
  } else {
    expect before == after
  }
}

// The allowance for rounding

test "a trim may take the arm to the very end of the travel, but not past the allowance for rounding" {
  expect position_at(wine_with(15.0), 180.0) == 120.0 and position_at(wine_with(-10.0), 0.0) == 0.0
  expect wine_with(15.0 + 1.01e-9) fails TrimRefusal.overshoot(_)
  expect wine_with(-10.0 - 1.01e-9) fails TrimRefusal.overshoot(_)

  var cam = dwelling([home, press])
  expect cam.set_trim(-just_beyond(1e-9)) fails :overshoot(low) and low.angle == 30.0
  expect cam.set_trim(20.0 + 1.01e-9) fails :overshoot(high) and high.angle == 150.0
  cam.set_trim(20.0)
  expect cam.follow(180.0, 80.0) == still_at(120.0)

  cam.set_trim(each(-5e-324, -1e-9))
  expect cam.follow(0.0, 80.0) == still_at(0.0)
}

test "a dwell may be trimmed to the end of the travel, though the sum rounds past it" {
  untrimmed = dwelling(inset_dwells, [], labeler_on(5.0, 115.0))
  cam = with_trim(untrimmed, -3.2)
  expect cam.trim() == -3.2 and cam.max_rpm() == untrimmed.max_rpm()
  for angle in [330.0, 0.0, 30.0] { expect cam.follow(angle, 80.0) == still_at(5.0) }
  expect sweep(cam, 0.0, 360.0).all(motion => motion.position >= 5.0)
  expect position_at(cam, 180.0).is_near(108.6, 1e-12)

  var trimmed_first = with_trim(Cam(), -3.2)
  _ = trimmed_first.teach_with_dwells([], inset_dwells, labeler_on(5.0, 115.0))
  expect trimmed_first == cam
}

test "so may a taught point, but no further" {
  var cam = taught(points_at([(0.0, 20.0), (180.0, 119.9)]), labeler_on(0.0, 120.3))
  cam.set_trim(0.4)
  expect position_at(cam, 180.0) == 120.3
  expect sweep(cam, 0.0, 360.0).all(motion => motion.position <= 120.3)

  expect cam.set_trim(0.40000001) fails :overshoot(place) and place.is_at(180.0, 120.30000001)
  expect cam.trim() == 0.4
}

test "a dwell gets no more than the allowance for rounding, and none without a trim" {
  limits = labeler_on(5.0, 115.0)
  var cam = dwelling(inset_dwells, [], limits)
  expect cam.set_trim(-3.20000001) fails :overshoot(place) and place.is_at(30.0, 4.99999999)
  expect cam.trim() == 0.0

  too_low = [dwell(330.0, 30.0, 4.9999999999), inset_dwells[1]]
  expect cam.teach_with_dwells([], too_low, limits) fails :overshoot(_)
}

test "dwells that are up to 10 mm inside the travel may be trimmed to either end" {
  // These are in tenths of a millimeter.
  (low, high) = each((50.0, 1150.0), (0.0, 1203.0))
  for room in 1..=100 {
    (bottom, top) = (low + F64(room), high - F64(room))
    dwells = [dwell(330.0, 30.0, bottom / 10.0), dwell(150.0, 210.0, top / 10.0)]
    var cam = dwelling(dwells, [], labeler_on(low / 10.0, high / 10.0))
    expect cam.set_trim(-F64(room) / 10.0) succeeds
    expect cam.set_trim(F64(room) / 10.0) succeeds
  }
}

test "between taught points, a trim gets the allowance for rounding, and no more" {
  var cam = taught(bulge(0.0), labeler())
  expect cam.set_trim(7.5 + 1.01e-9) fails :overshoot(place) and place.angle.is_near(180.0, 1e-9)
  cam.set_trim(7.5 + 0.99e-9)
  expect position_at(cam, 180.0) == 120.0
}

// The test works in whole micrometers, so that its own sums are exact.
test "any trim that brings a taught place to an end of the travel is accepted, in either order" (
  seed: Int,
  has_dwell: Bool,
) {
  var rng = random.new(seed)

  // Without dwells, a curve turns around at its points if they're half a revolution apart.
  (count, turned_by) = (if has_dwell { rng.between(3, 12) } else { 2 }, 360.0 * rng.float())
  var microns = List.filled_by(count, _ => F64(rng.between(-200_000, 200_000)))
  if has_dwell { microns[1] = microns[0] }
  drawn = List.filled_by(count, i => Point {
    angle: turned_by + 360.0 * F64(i) / F64(count),
    position: microns[i] / 1000.0,
  })

  (rising, shift) = (microns.sorted(), F64(rng.between(-20_000, 20_000)))
  (low, high) = ((rising[0] + shift) / 1000.0, (rising[count - 1] + shift) / 1000.0)
  (outward, end) = each((-1.0, low), (1.0, high))
  var cam = with_trim(Cam(), shift / 1000.0)
  expect teach_drawn(edit cam, drawn, has_dwell, travel(low, high)) is none

  for (excess, fits) in [(0.0, true), (0.99e-9, true), (1.01e-9, false)] {
    trim = shift / 1000.0 + outward * excess
    var trimmed_first = with_trim(Cam(), trim)
    overshoot = overshoot_of_trim(edit cam, trim)
    expect (overshoot is none) == fits
    expect teach_drawn(edit trimmed_first, drawn, has_dwell, travel(low, high)) == overshoot

    positions = (knot_angles(cam) + angles_between(drawn, 3)).map(angle => position_at(cam, angle))
    expect positions.all(position => low <= position <= high)
    expect positions.any(position => position.is_near(end, 1e-13))
  }
}

test "a taught place that needs the allowance can't go back to a trim of 0" (has_dwell: Bool) {
  var cam = with_trim(Cam(), 1e-12)
  too_low = points_at([(0.0, -1e-10), (180.0, 90.0)])
  expect teach_drawn(edit cam, too_low, has_dwell, labeler()) is none
  expect cam.set_trim(each(0.0, -0.0)) fails :overshoot(place) and place.position == -1e-10
  expect cam.trim() == 1e-12 and position_at(cam, 0.0) == 0.0
}

test "with dwells, an overshoot at the very edge of the allowance still names a taught place" {
  var refused = 0
  for seed in 0..200 {
    drawn = scaled(scatter(seed, 12, 0.5), 100.0)
      .map(point => Point { ..point, position: max(point.position, 0.0) })
    var after = Cam(), before = with_trim(Cam(), -1e-9)
    expect teach_drawn(edit after, drawn, true, labeler(0.0)) is none

    overshoot = overshoot_of_trim(edit after, -1e-9)
    expect teach_drawn(edit before, drawn, true, labeler(0.0)) == overshoot
    place = overshoot else continue
    expect place.position == -1e-9 and drawn.any(point => point.angle == place.angle)
    refused += 1
  }

  expect refused > 0
}

test "among crowded points, a trim may fill the travel" (seed: Int, has_dwell: Bool) {
  reach = each(100.0, 1e4, 1e6, 4e8)
  (drawn, trim) = (reaching(crowded(seed), reach), reach * each(0.013, -0.7))
  var wide = Cam(), cam = with_trim(Cam(), trim)
  expect teach_drawn(edit wide, drawn, has_dwell, travel(-1e9, 1e9)) is none
  (low, high) = extent_of(curve_in(wide))

  // On a travel of kilometers, rounding is more than the allowance.
  room = if reach < 1e6 { 0.0 } else { 1e-13 * reach }
  limits = travel(low + trim - room, high + trim + room)
  expect teach_drawn(edit cam, drawn, has_dwell, limits) is none
  expect cam.set_trim(trim + each(1.0, -1.0) * (2.0 * room + 2e-9)) fails :overshoot(_)
}
