// Why each gap between two points can be bridged, or is flat and needs no bridge.

part of monotone

spec fn are_within(points: [CheckedPoint], chords: [Chord], scale: F64) -> Bool {
  (every point in points { point.position.abs() / 360.0 <= scale })
    and every chord in chords { chord.slope.abs() <= scale }
}

spec fn are_chords_of(chords: [Chord], points: [CheckedPoint]) -> Bool {
  is_spaced(points) and chords.size == points.size and every i, chord in chords {
    identical(chord.width, smooth.width_from(points, i))
      and identical(chord.slope, smooth.slope_from(points, i))
  }
}

proof fn chords_are_within(points: [CheckedPoint], chords: [Chord]) {
  require are_chords_of(chords, points)

  claim are_within(points, chords, steepness_of(points))
  claim every i, chord in chords {
    if points[i].position == points[next_index(i, points.size)].position { chord.slope == 0.0 }
  } by {
    level_is_flat(points[i].position, points[next_index(i, points.size)].position, chord.width)
  }
}

proof fn level_is_flat(from: Millimeters, to: Millimeters, w: Width) {
  claim if from == to { (to - from) / w == 0.0 }
}

spec fn is_limited(slope: F64, chord: Chord) -> Bool { slope.abs() <= 2.0 * chord.slope.abs() }

// Returns true if no slope is more than twice as steep as a chord beside it.
spec fn are_limited(slopes: [F64], chords: [Chord]) -> Bool {
  slopes.size == chords.size and every i, slope in slopes {
    is_limited(slope, chords[previous_index(i, chords.size)]) and is_limited(slope, chords[i])
  }
}

proof fn bend_is_moderate(chord: Chord, start: F64, end: F64, m: Steepness) {
  require chord.slope.abs() <= m, is_limited(start, chord), is_limited(end, chord)

  spec bend = first_bend(chord, start, end)

  claim bend.abs() <= 20.0 * m / chord.width and bend.abs() <= 1e31 and start.abs() <= 2.0 * m
  claim if chord.slope == 0.0 { bend == 0.0 and start == 0.0 }

  prove start.abs() <= 2.0 * m and end.abs() <= 2.0 * m
}

// Returns true if a pose can be one end of a bridge over the chord, and is at rest if that's flat.
spec fn can_end(pose: Pose, chord: Chord, scale: F64) -> Bool {
  is_moderate(pose, chord.width, scale)
    and pose.position.abs() <= 361.0 * scale
    and (chord.slope != 0.0 or (pose.slope == 0.0 and pose.bend == 0.0))
}

spec fn suits(knot: Knot, point: CheckedPoint, before: Chord, after: Chord, scale: F64) -> Bool {
  identical(knot.angle, point.angle)
    and identical(knot.pose.position, point.position)
    and can_end(knot.pose, before, scale)
    and can_end(knot.pose, after, scale)
}

// Returns true if a chord spans the gap between two knots, which can be bridged, and needn't be if
// the chord is flat.
spec fn is_gap(gap: Piece, chord: Chord, scale: F64) -> Bool {
  identical(chord.width, gap.end.angle - gap.start.angle)
    and chord.slope.abs() <= scale
    and (gap.end.pose.position - gap.start.pose.position).abs() <= 1.01 * scale * chord.width
    and can_end(gap.start.pose, chord, scale)
    and can_end(gap.end.pose, chord, scale)
    and can_bridge(gap.start, gap.end, scale)
    and (chord.slope != 0.0 or are_joined(gap.start, gap.end, scale))
}

proof fn gaps_can_be_bridged(
  taught: Curve,
  points: [CheckedPoint],
  chords: [Chord],
  scale: Steepness,
) {
  require are_chords_of(chords, points),
    are_within(points, chords, scale),
    taught.knots.size == points.size
  require every i, point in points {
    suits(taught.knots[i], point, chords[previous_index(i, points.size)], chords[i], scale)
  }

  claim every i, chord in chords { is_gap(taught.piece(i), chord, scale) } by {
    gap_can_be_bridged(taught.piece(i), chord, scale)
  }
}

proof fn gap_can_be_bridged(gap: Piece, chord: Chord, m: Steepness) {
  spec (from, to) = (gap.start.pose, gap.end.pose)

  require identical(chord.width, gap.end.angle - gap.start.angle)
  require identical(chord.slope, (to.position - from.position) / chord.width)
  require chord.slope.abs() <= m, can_end(from, chord, m), can_end(to, chord, m)

  claim is_gap(gap, chord, m)

  rise_is_moderate(to.position - from.position, chord.width, m)
  if chord.slope == 0.0 { flat_is_cubic(from, to, chord.width, m) }
}

type Width = F64 where 1e-9 <= it <= 720.0

proof fn rise_is_moderate(rise: F64, w: Width, m: Steepness) {
  require rise.abs() <= 1e37, (rise / w).abs() <= m

  claim rise.abs() <= 1.01 * m * w and rise.abs() <= 2.5 * m * w
  claim if rise / w == 0.0 { rise.abs() <= 1e-50 }
}

// A chord's slope can round to 0 when its ends aren't quite level.
proof fn flat_is_cubic(from: Pose, to: Pose, w: Width, m: Steepness) {
  require from.slope == 0.0, from.bend == 0.0, to.slope == 0.0, to.bend == 0.0
  require from.position.abs() <= 400.0 * m, to.position.abs() <= 400.0 * m
  require (to.position - from.position).abs() <= 1e-50

  claim smooth.is_no_larger(from, w, fitting_factor * m)
    and smooth.is_no_larger(to, w, fitting_factor * m)
  claim smooth.leads_to(from, to, w, 1e-14 * (fitting_factor * m))
}

// Returns true if each knot is joined to the next, and the last of them to `end`.
spec fn are_joined_up_to(knots: [Knot], end: Knot, scale: F64) -> Bool {
  (every i in 1..knots.size { are_joined(knots[i - 1], knots[i], scale) })
    and (knots.is_empty() or are_joined(knots[knots.size - 1], end, scale))
}

spec fn is_half(half: F64, w: F64) -> Bool { 0.499 * w <= half <= 0.501 * w }

proof fn angles_halve(from: F64, to: F64) {
  require 0.0 <= from <= 720.0, 0.0 <= to <= 720.0, to - from >= 1e-9

  spec angle = (from + to) / 2.0

  claim is_half(angle - from, to - from) and is_half(to - angle, to - from) and from < angle < to
}

proof fn half_is_moderate(pose: Pose, w: Width, half: F64, m: Steepness) {
  require is_half(half, w), is_moderate(pose, w, m)

  claim is_moderate(pose, half, m) and half >= narrowest_bridge and 0.0 <= 20.0 * m / half
}

proof fn rises_halve(from: F64, to: F64, w: Width, half: F64, m: Steepness) {
  require is_half(half, w), from.abs() <= 361.0 * m, to.abs() <= 361.0 * m
  require (to - from).abs() <= 1.01 * m * w

  spec middle = (from + to) / 2.0

  claim (middle - from).abs() <= 2.5 * m * half and (to - middle).abs() <= 2.5 * m * half
  claim middle.abs() <= 400.0 * m

  halves_are_long(w, half, m)
  middle_is_near(from, to, 1.01 * m * w, 2.5 * m * half, m)
}

proof fn halves_are_long(w: Width, half: F64, m: Steepness) {
  require is_half(half, w)
  claim 1.01 * m * w <= 2.5 * m * half and 1e-9 * m <= 1.01 * m * w and 2.5 * m * half <= 1e22
}

proof fn middle_is_near(from: F64, to: F64, rise: F64, bound: F64, m: Steepness) {
  require from.abs() <= 361.0 * m, to.abs() <= 361.0 * m
  require (to - from).abs() <= rise, 1e-9 * m <= rise <= bound <= 1e22

  spec middle = (from + to) / 2.0

  claim (middle - from).abs() <= bound and (to - middle).abs() <= bound
}
