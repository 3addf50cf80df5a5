// How the arm moves once it has dwells, and which dwells are refused.

import math { pi }
import ./bottles { dwell, home, labeler, press }
import ./dial { Dial, all_marks, degrees_per_mark, marks }
import ./helpers { dwelling, recommended, refusal_of, still_at, sweep, too_close }
import /cam { Cam }
import /src/limits { Limits }
import /src/refusal { Overlap, Refusal }

fn stays_within(cam: Cam, low: F64, high: F64) -> Bool {
  sweep(cam, 0.0, 360.0).all(motion => low <= motion.position <= high)
}

fn overlapping(first_index: Size, second_index: Size) -> Refusal {
  :overlapping_dwells(Overlap { first_index, second_index })
}

fn angle_of(mark: Int) -> F64 { F64(mark) * degrees_per_mark }

// Teaches a dial's points and dwells, on several revolutions.
fn dialed(dial: Dial, limits: Limits) -> Cam {
  dwelling(
    dial.dwells.map(
      d => dwell(angle_of(d.start - marks), angle_of(d.end + marks), F64(d.position))
    ),
    dial.points.map(p => (angle_of(p.mark + marks * (p.position % 3 - 1)), F64(p.position))),
    limits,
  )
}

test "the arm stands exactly still in a dwell, and never falls on its way up to the next" {
  (cam, rpm) = (dwelling([home, press]), each(80.0, -80.0))
  expect recommended(cam) >= 89.99
  for angle in [330.0, 359.9, 0.0, 30.0, -10.0] { expect cam.follow(angle, rpm) == still_at(0.0) }
  for angle in [150.0, 180.0, 210.0, 540.0] { expect cam.follow(angle, rpm) == still_at(100.0) }
  expect sweep(cam, 30.0, 150.0).map(motion => motion.position).is_sorted()
}

test "dwells at one position hold the arm there all the way round" {
  cam = if each(false, true) {
    dwelling([press])
  } else {
    dwelling([press, dwell(300.0, 20.0, 100.0)])
  }

  expect recommended(cam) == 1e9
  expect sweep(cam, 0.0, 360.0).all(motion => motion == still_at(100.0))
}

test "a dwell may take up nearly all of a revolution, with a point at 0 in what's left" {
  cam = dwelling([dwell(10.0, 350.0, 20.0)], [(0.0, 21.0)])
  for angle in [10.0, 180.0, 350.0] { expect cam.follow(angle, 10.0) == still_at(20.0) }
  expect cam.follow(0.0, 10.0).position == 21.0 and cam.follow(0.0, 10.0).speed == 0.0
  expect sweep(cam, 350.0, 370.0).all(motion => 20.0 - 1e-13 <= motion.position <= 21.0 + 1e-13)
}

test "dwells in another order, on other revolutions, give the same answers" {
  expect dwelling([dwell(510.0, -150.0, 100.0), dwell(-30.0, 390.0, 0.0)])
    == dwelling([home, press])
}

test "a move between dwells is as fast as a cycloidal cam's, and may use all of the travel" {
  cam = dwelling([dwell(0.0, 60.0, 10.0), dwell(150.0, 240.0, 100.0)])
  expect recommended(cam) >= 74.99 and stays_within(cam, 10.0, 100.0)
  expect recommended(dwelling([home, dwell(150.0, 210.0, 120.0)])) >= 74.99

  weak = Limits { ..labeler(), max_acceleration: 5000.0 }
  expect recommended(dwelling([home, press], [], weak)) >= 56.41
}

test "the arm flows through the points between dwells" {
  cam = dwelling([home, press], [(90.0, 50.0), (270.0, 50.0)])
  expect recommended(cam) >= 80.0
  expect cam.follow(90.0, 80.0).position == 50.0 and cam.follow(90.0, 80.0).speed >= 500.0

  arch = [(120.0, 85.0), (180.0, 105.0), (240.0, 85.0)]
  from_home = dwelling([home], arch)
  expect recommended(from_home) >= 80.0
  for (angle, position) in arch { expect from_home.follow(angle, 80.0).position == position }
}

test "a slow approach or a slow start doesn't go past the dwell" {
  cam = dwelling([home, press], [each((110.0, 98.0), (70.0, 2.0))])
  expect recommended(cam) >= 50.0 and stays_within(cam, 0.0, 100.0)
}

test "a neighbor at a dwell's position is as if the dwell reached that far" {
  cam = dwelling([home, press], [(50.0, 0.0)])
  expect recommended(cam) >= 74.99
  expect sweep(cam, 330.0, 410.0).all(motion => motion == still_at(0.0))

  further = dwelling([home, press], [(40.0, 0.0), (50.0, 0.0)])
  longer = dwelling([dwell(330.0, 50.0, 0.0), press])
  expect sweep(cam, 0.0, 360.0) == sweep(longer, 0.0, 360.0)
  expect sweep(further, 0.0, 360.0) == sweep(longer, 0.0, 360.0)
}

test "between any two neighbors, the arm moves as the model says it may" (seed: Int) {
  dial = Dial.drawn(seed)
  cam = dialed(dial, labeler(0.0)) catch _ { return }  // The test above checks the refusals.
  for (from, to) in dial.neighbors() {
    (start, end) = (F64(dial.positions_at(from)[0]), F64(dial.positions_at(to % marks)[0]))
    is_straight = dial.dwells_at(from) and dial.dwells_at(to % marks)
    (rise, seconds) = ((end - start).abs(), angle_of(to - from) / 480.0)
    expect cam.follow(angle_of(from), 80.0).position == start

    for step in 0..=50 {
      motion = cam.follow(angle_of(from) + angle_of(to - from) * F64(step) / 50.0, 80.0)
      if start == end { expect motion == still_at(start) }
      expect min(start, end) - 1e-13 <= motion.position <= max(start, end) + 1e-13
      expect motion.speed * (end - start) >= -1e-9
      if is_straight {
        expect motion.speed.abs() <= 2.0 * rise / seconds
        expect motion.acceleration.abs() <= 2.0 * pi * rise / (seconds * seconds)
      }
    }
  }
}

test "a bad dwell is refused, after bad limits and bad points" {
  bad = [
    home,
    press,
    each(dwell(40.0, 400.0, 5.0), dwell(F64.nan(), 60.0, 5.0), dwell(40.0, 60.0, 2e9)),
  ]
  expect dwelling(bad) fails :bad_dwell(2)
  expect dwelling(bad, [(F64.nan(), 5.0)]) fails :bad_point(0)
  expect dwelling(bad, [(F64.nan(), 5.0)], labeler(-1.0)) fails :bad_least_gap
  expect dwelling(bad, [], Limits { ..labeler(-1.0), max_speed: 0.0 }) fails :bad_max_speed
}

test "a third dwell is refused if it overlaps another, even beside a conflict" {
  expect refusal_of(() => dwelling([home, press, dwell(20.0, 60.0, 0.0)])) == overlapping(0, 2)
  expect refusal_of(() => dwelling([home, press, dwell(210.0, 250.0, 100.0)])) == overlapping(1, 2)
  expect refusal_of(() => dwelling([home, press, dwell(160.0, 170.0, 100.0)])) == overlapping(1, 2)
  expect refusal_of(() => dwelling([home, press, dwell(20.0, 60.0, 0.0)], [(540.0, 99.0)]))
    == overlapping(0, 2)
}

test "a point inside a dwell changes nothing at its position, and is a conflict at any other" {
  inside = [(180.0, 100.0), (151.0, 100.0), (570.0, 100.0), (0.0, 0.0)]
  expect dwelling([home, press], inside) == dwelling([home, press])
  expect refusal_of(() => dwelling([home, press], [(540.0, 99.0)])) == :conflicting_points(180.0)
  expect refusal_of(() => dwelling([home, press], [(30.0, 1.0)])) == :conflicting_points(30.0)
}

test "dwells are refused just when the model says, and for its reason" (seed: Int) {
  (dial, least_marks) = (Dial.drawn(seed), each(0, 2))
  refusal = refusal_of(() => dialed(dial, labeler(angle_of(least_marks))))
  if dial.dwells.find_where(d => d.start == d.end) is some(index) {
    expect refusal == :bad_dwell(index)
  } else if dial.has_overlap() {
    expect refusal is some(:overlapping_dwells(pair))
      and dial.overlap(pair.first_index, pair.second_index)
  } else if all_marks().any(mark => dial.has_conflict_at(mark)) {
    expect all_marks()
      .any(mark => dial.has_conflict_at(mark) and refusal == :conflicting_points(angle_of(mark)))
  } else if dial.neighbors().first_where(((a, b)) => b - a < least_marks) is some((from, to)) {
    expect refusal == too_close(angle_of(from), angle_of(to % marks))
  } else {
    expect refusal is none
  }
}
