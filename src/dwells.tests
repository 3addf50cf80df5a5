import /tests/bottles { dwell, home, press }

fn overlap_in(dwells: [Dwell]) -> (Int, Int)? {
  _ = ordered_dwells(dwells) catch Refusal.overlapping_dwells(pair) {
    return (pair.first_index, pair.second_index)
  }

  none
}

test "dwells may be taught in any order, and on any revolution" {
  ordered = ordered_dwells([dwell(-30.0, 390.0, 0.0), dwell(510.0, -150.0, 100.0)])
  expect ordered.map(d => (d.start, d.end, d.position))
    == [(150.0, 210.0, 100.0), (330.0, 30.0, 0.0)]
}

test "the first dwell with a bad number is refused, even if others overlap" {
  bad = each(F64.nan(), F64.infinity(), -F64.infinity())
  third = each(
    dwell(bad, 60.0, 5.0),
    dwell(40.0, bad, 5.0),
    dwell(40.0, 60.0, bad),
    dwell(40.0, 60.0, 2e9),
  )

  expect ordered_dwells([home, home, third, third]) fails :bad_dwell(2)
}

test "so is one whose ends count as one" {
  (from, way) = (each(40.0, 0.0, -0.5e-9, 0.5e-9), each(1.0, -1.0))
  expect ordered_dwells([
    dwell(from, from + each(0.0, 360.0, 0.999e-9) * way, 5.0),
  ]) fails :bad_dwell(0)
  expect ordered_dwells([dwell(from, from + 1.001e-9 * way, 5.0)]) succeeds
}

test "dwells that overlap or touch are refused, with the lower index first" {
  expect overlap_in([home, press, dwell(20.0, 60.0, 0.0)]) == (0, 2)
  expect overlap_in([home, press, dwell(210.0, 250.0, 100.0)]) == (1, 2)
  expect overlap_in([home, press, dwell(160.0, 170.0, 100.0)]) == (1, 2)
  expect overlap_in([home, press, dwell(100.0, 250.0, 50.0)]) == (1, 2)
  expect overlap_in([press, press]) == (0, 1)
}

test "dwells touch up to a billionth of a degree apart, and no further" {
  end = each(90.0, 0.0, -0.5e-9)
  first = dwell(end - 20.0, end, 1.0)
  expect overlap_in([dwell(end + 0.999e-9, end + 20.0, 2.0), first]) == (0, 1)
  expect overlap_in([dwell(end + 1.001e-9, end + 20.0, 2.0), first]) is none
}

fn places(pairs: [(F64, F64)], dwells: [Dwell] = [home, press]) -> List<(F64, F64)> {
  points = pairs.map(((angle, position)) => Point { angle, position })
  places_of(points, dwells).map(place => (place.angle, place.position))
}

fn conflict_in(pairs: [(F64, F64)], dwells: [Dwell] = [home, press]) -> F64? {
  _ = places(pairs, dwells) catch Refusal.conflicting_points(angle) { return angle }
  none
}

test "the places are the dwells' ends and the points outside them, once each" {
  expect places([(180.0, 100.0), (90.0, 50.0), (570.0, 100.0), (450.0, 50.0), (0.0, 0.0)])
    == [(30.0, 0.0), (90.0, 50.0), (150.0, 100.0), (210.0, 100.0), (330.0, 0.0)]
}

test "a point inside a dwell, at another position, is a conflict at the point's angle" {
  angle = each(150.0 - 0.999e-9, 150.0, 180.0, 210.0 + 0.999e-9, 330.0, 359.0, 0.0, 30.0)
  expect conflict_in([(90.0, 50.0), (angle, 99.0)]) == angle
  expect conflict_in([(150.0 - 1.001e-9, 99.0), (210.0 + 1.001e-9, 99.0)]) is none
}

test "a point counts as one with a dwell's end across 0 too" {
  expect conflict_in([(-0.5e-9, 1.0)], [dwell(0.0, 60.0, 0.0), press]) == 360.0 - 0.5e-9
  expect conflict_in([(0.0, 1.0)], [dwell(300.0, -0.5e-9, 0.0), press]) == 0.0
}

test "a point that counts as one with two dwells has to agree with both" {
  close = [dwell(10.0, 20.0, 1.0), dwell(20.0 + 1.2e-9, 30.0, 2.0)]
  expect conflict_in([(20.0 + 0.6e-9, each(1.0, 2.0))], close) == 20.0 + 0.6e-9
}

test "a point inside a dwell can conflict with one outside, but otherwise changes nothing" {
  (end, way) = each((150.0, -1.0), (210.0, 1.0))
  (inside, outside) = (end + 0.6e-9 * way, end + 1.2e-9 * way)
  expect conflict_in([(inside, 100.0), (outside, 99.0)]) is not none
  expect conflict_in([(inside, 99.0), (outside, 99.0)]) == inside
  expect places([(inside, 100.0), (outside, 100.0)]) == places([(outside, 100.0)])
}

test "bad points come before bad dwells, and dwells that overlap before conflicts" {
  expect places([(F64.nan(), 5.0)], [home, press, dwell(40.0, 400.0, 5.0)]) fails :bad_point(0)

  conflicts = [(540.0, 99.0), (90.0, 1.0), (90.0, 2.0)]
  expect places(conflicts, [home, press, dwell(40.0, 400.0, 5.0)]) fails :bad_dwell(2)
  expect places(conflicts, [home, press, dwell(20.0, 60.0, 0.0)]) fails :overlapping_dwells(_)
  expect conflict_in(conflicts[1..]) == 90.0
}
