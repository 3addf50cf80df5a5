// Which lists are refused as too close, and which pair is named.

import random
import ./bottles { dwell, home, labeler, points_at, press, roomy, travel, wine, wine_and }
import ./helpers {
  are_at, dwelling, just_beyond, reaching, recommended, refusal_of, taught, too_close,
}
import ./scatter { scatter }
import /src/limits { Limits }
import /src/points { Point }
import /src/refusal { Neighbors }

// Returns none if the points get past the least gap, whether or not their curve then overshoots.
fn too_close_in(taught_points: [Point], limits: Limits = labeler()) -> Neighbors? {
  refusal = try refusal_of(() => taught(taught_points, limits))
  if refusal is :too_close(pair) { return pair }
  expect refusal is :overshoot(_)
  none
}

// A plain model of the rule. Its angles are whole steps of a tenth of a degree, so it's exact.
fn too_close_among(steps: [Int], least_steps: Int) -> (Int, Int)? {
  for first in 0..3600 {
    if not steps.has(first) { continue }
    for gap in 1..least_steps {
      if steps.has((first + gap) % 3600) { return (first, (first + gap) % 3600) }
    }
  }

  none
}

test "an impossible least gap is refused, after the other limits and before the points" {
  bad = each(-1.0, -5e-324, just_beyond(180.0), 180.5, F64.infinity(), -F64.infinity(), F64.nan())
  expect taught(wine, labeler(bad)) fails :bad_least_gap
  expect taught([], labeler(bad)) fails :bad_least_gap
  expect taught(wine, Limits { ..labeler(bad), max_position: -1.0 }) fails :bad_travel
  expect taught(wine, Limits { ..labeler(bad), max_speed: 0.0 }) fails :bad_max_speed
  expect taught(wine, Limits { ..labeler(bad), max_acceleration: 0.0 }) fails :bad_max_acceleration
}

test "a least gap may be from 0 to 180 degrees" {
  limits = labeler(each(0.0, -0.0, 180.0))
  expect recommended(taught(points_at([(0.0, 10.0), (180.0, 100.0)]), limits)).to_fixed(2)
    == "158.11"
  expect recommended(taught(points_at([(30.0, 50.0)]), limits)) == 1e9
}

test "a least gap of 0 checks nothing" {
  expect taught(wine_and([(60.1, 35.0)]), labeler(0.0)) fails :overshoot(_)
  expect recommended(taught(wine_and([(420.1, 30.0)]), labeler(0.0))).to_fixed(2) == "83.30"
}

test "a place that's taught again on the next revolution is refused, and changes nothing" {
  var cam = taught(wine, labeler())
  expect recommended(cam).to_fixed(1) == "150.0"

  again = wine_and([(420.1, 30.0)])
  expect cam.teach(again, labeler()) fails :too_close(_)
  expect are_at(too_close_in(again), 60.0, 60.1)

  motion = cam.follow(90.0, 100.0)
  expect recommended(cam).to_fixed(1) == "150.0"
  expect motion.position.is_near(57.5, 1e-9) and motion.speed.is_near(600.0, 1e-9)
}

test "the last and first points of a revolution are neighbors" {
  expect are_at(too_close_in(wine_and([(-0.5, 10.0)])), 359.5, 0.0)
  expect are_at(too_close_in(points_at([(0.5, 10.0), (359.0, 10.0)])), 359.0, 0.5)
}

test "a gap may fall short of the least gap by a billionth of a degree, and no more" {
  expect recommended(taught(wine_and([(62.0, 31.5)]), labeler())).to_fixed(2) == "149.49"
  expect are_at(too_close_in(wine_and([(61.999, 31.5)])), 60.0, 61.999)

  from = each(0.0, 90.0, 359.0)
  expect too_close_in(points_at([(from, 10.0), (from + 2.0 - 0.999e-9, 10.0)])) is none
  expect too_close_in(points_at([(from, 10.0), (from + 2.0 - 1.001e-9, 10.0)])) is not none
}

test "a repeat that's just too far off to count as one is too close, even with another between" {
  between = each(0.0, 0.6e-9)
  chain = wine_and([(60.0 + between, 30.0), (60.0 + 1.2e-9, 30.0)])
  expect too_close_in(chain) == Neighbors { first_angle: 60.0, second_angle: 60.0 + 1.2e-9 }
}

test "a dwell's ends are held to the least gap, from their neighbors and from each other" {
  expect refusal_of(() => dwelling([home, press], [(211.0, each(99.0, 100.0, 500.0))]))
    == too_close(210.0, 211.0)
  expect refusal_of(() => dwelling([home, dwell(31.0, 100.0, 50.0)])) == too_close(30.0, 31.0)
  expect refusal_of(() => dwelling([dwell(359.5, 0.5, 0.0), press])) == too_close(359.5, 0.5)
  expect refusal_of(() => dwelling([dwell(10.0, 9.0, 0.0)])) == too_close(9.0, 10.0)
}

test "a dense table is accepted if its step is the least gap" {
  dense = List.filled_by(3600, i => {
    angle = F64(i) / 10.0
    Point { angle, position: 60.0 - 50.0 * angle.to_radians().cos() }
  })

  expect recommended(taught(dense, labeler(0.1))).to_fixed(2) == "165.40"
  expect are_at(too_close_in(dense, labeler(0.11)), 0.0, 0.1)
}

test "a table that was kept in single precision needs a least gap a little under its step" {
  doubles = List.filled_by(180, i => Point { angle: 0.1 + 2.0 * F64(i), position: 50.0 })
  singles = doubles.map(point => Point { ..point, angle: F64(F32(point.angle)) })
  expect refusal_of(() => taught(doubles, labeler())) is none
  expect are_at(too_close_in(singles), singles[0].angle, singles[1].angle)
  expect refusal_of(() => taught(singles, labeler(1.999))) is none
}

test "a list is refused as too close just when the model says, on any revolution, in any order" (
  seed: Int,
) {
  var rng = random.new(seed)
  least_steps = each(0, 1, 2, 20, 300, 1800)

  // Each point is about a least gap from the one before it, or on top of it, or anywhere.
  var steps: List<Int> = [each(rng.below(3600), 3599 - rng.below(least_steps + 1))]
  for _ in 0..rng.below(8) {
    gaps = [least_steps - 1, least_steps, least_steps + 1, 0, rng.below(3600)]
    steps.push((steps[steps.size - 1] + gaps[rng.below(gaps.size)]).floor_mod(3600))
  }

  rng.shuffle(edit steps)
  drawn = steps.map(step => Point {
    angle: F64(step) / 10.0 + 360.0 * F64(rng.between(-3, 3)),
    position: F64(step % 3) * 60.0,
  })

  named = too_close_in(drawn, labeler(F64(least_steps) / 10.0))
  if too_close_among(steps, least_steps) is some((first, second)) {
    expect are_at(named, F64(first) / 10.0, F64(second) / 10.0)
  } else {
    expect named is none
  }
}

test "of several pairs that are too close, the one whose first angle is lowest is named" {
  several = points_at([(359.9, 10.0), (240.5, 85.0), (121.0, 86.0)]) + wine
  expect are_at(too_close_in(several), 120.0, 121.0)
}

test "angles that count as one aren't too close, and bad points and conflicts are reported first" {
  expect recommended(taught(wine_and([(360.0, 10.0)]), labeler())).to_fixed(1) == "150.0"
  expect taught(wine_and([(60.0 + 0.9e-9, 30.0)]), labeler()) succeeds
  expect refusal_of(() => taught(wine_and([(360.0, 11.0), (60.1, 30.0)])))
    == :conflicting_points(0.0)
  expect taught(wine_and([(60.1, 30.0), (90.0, F64.nan())]), labeler()) fails :bad_point(7)
}

test "a pair that's too close is reported before an overshoot" {
  expect are_at(too_close_in(wine_and([(60.1, each(35.0, 500.0))])), 60.0, 60.1)
}

test "a list that the least gap lets through gets the same answer as with none" (seed: Int) {
  least_gap = each(1e-9, 0.1, 2.0, 30.0)
  spaced = reaching(scatter(seed, 10, least_gap), 100.0)
  limits = each(roomy, travel(-90.0, 90.0))
  with_gap = Limits { ..limits, least_gap }
  expect refusal_of(() => taught(spaced, with_gap)) == refusal_of(() => taught(spaced, limits))
  if refusal_of(() => taught(spaced, limits)) is none {
    expect taught(spaced, with_gap) == taught(spaced, limits)
  }
}
