// Why the solver's answer meets every equation, to within rounding.

part of spline

// Returns true if no chord is steeper than `scale`.
spec fn are_within(chords: [Chord], scale: F64) -> Bool {
  every chord in chords { chord.slope.abs() <= scale }
}

// How large an unknown can be after the first sweep, and after the second. `whole` is the width
// around the first point.
spec fn Unknown.is_eliminated(self, width: F64, whole: F64, scale: F64) -> Bool {
  @constant.abs() <= 25.0 * scale / width
    and @of_first.abs() <= 25.0 * (whole / 24.0) / width
    and @of_first.abs() <= 1.0
    and -0.501 <= @of_next <= 0.0
}

spec fn Unknown.is_substituted(self, width: F64, whole: F64, scale: F64) -> Bool {
  @constant.abs() <= 77.0 * scale / width
    and @of_first.abs() <= 77.0 * (whole / 24.0) / width
    and @of_first.abs() <= 1.0
}

// Returns true if the bends at the ends of two chords are bounded, and meet the equation between.
spec fn solves(before: Chord, after: Chord, x: F64, y: F64, z: F64, scale: F64) -> Bool {
  (a, c) = (before.width, after.width)
  x.abs() <= 620.0 * scale / a
    and y.abs() <= 620.0 * scale / (a + c)
    and z.abs() <= 620.0 * scale / c
    and ring.residual(a, c, 6.0 * (after.slope - before.slope), x, y, z).abs() <= 2e-11 * scale
}

type Around = F64 where 2e-9 <= it <= 1440.0

proof fn first_is_bounded(before: Chord, after: Chord, scale: Steepness) {
  spec width = before.width + after.width

  claim given.is_eliminated(after.width, width, scale)
  claim given.is_substituted(width, width, scale)
}

proof fn eliminated_is_bounded(
  before: Chord,
  after: Chord,
  previous: Unknown,
  whole: Around,
  scale: Steepness,
) {
  require before.slope.abs() <= scale, after.slope.abs() <= scale
  require previous.is_eliminated(before.width, whole, scale)

  spec bend = eliminated(equation_between(before, after), previous)

  claim bend.is_eliminated(after.width, whole, scale)

  spec a = before.width
  spec c = after.width
  ring.eliminating(
    a,
    c,
    6.0 * (after.slope - before.slope),
    previous.constant,
    previous.of_next,
    scale,
  )
  ring.eliminating(a, c, 0.0, previous.of_first, previous.of_next, whole / 24.0)
  ring.shares_shrink(a, c, previous.of_first, previous.of_next, 0.0)
  ring.narrower(a, c, bend.constant, 25.0 * scale)
  ring.narrower(a, c, bend.of_first, 25.0 * (whole / 24.0))
}

proof fn fits_each_side(
  before: Chord,
  after: Chord,
  bend: Unknown,
  whole: Around,
  scale: Steepness,
) {
  require bend.is_substituted(before.width + after.width, whole, scale)

  claim bend.is_substituted(before.width, whole, scale)
  claim bend.is_substituted(after.width, whole, scale)

  ring.narrower(before.width, after.width, bend.constant, 77.0 * scale)
  ring.narrower(before.width, after.width, bend.of_first, 77.0 * (whole / 24.0))
}

// Returns true if the constants meet the equation, and the shares of the first bend cancel out.
spec fn solves_for_any_first(
  before: Chord,
  after: Chord,
  x: Unknown,
  y: Unknown,
  z: Unknown,
  whole: F64,
  scale: F64,
) -> Bool {
  (a, c, total) = (before.width, after.width, 6.0 * (after.slope - before.slope))
  ring.residual(a, c, total, x.constant, y.constant, z.constant).abs() <= 1e-12 * scale
    and ring.residual(a, c, 0.0, x.of_first, y.of_first, z.of_first).abs() <= 1e-12 * (whole / 24.0)
}

proof fn substituted_solves(
  before: Chord,
  after: Chord,
  previous: Unknown,
  next: Unknown,
  whole: Around,
  scale: Steepness,
) {
  require before.slope.abs() <= scale, after.slope.abs() <= scale
  require previous.is_eliminated(before.width, whole, scale)
  require next.is_substituted(after.width, whole, scale)

  spec bend = substituted(eliminated(equation_between(before, after), previous), next)

  claim bend.is_substituted(before.width + after.width, whole, scale)
  claim solves_for_any_first(before, after, substituted(previous, bend), bend, next, whole, scale)
  claim if identical(previous, given) {
    solves_for_any_first(before, after, given, bend, next, whole, scale)
  }

  spec a = before.width
  spec c = after.width
  ring.substituting(
    a,
    c,
    6.0 * (after.slope - before.slope),
    previous.constant,
    previous.of_next,
    next.constant,
    scale,
  )
  ring.substituting(a, c, 0.0, previous.of_first, previous.of_next, next.of_first, whole / 24.0)
  ring.shares_shrink(a, c, previous.of_first, previous.of_next, next.of_first)

  if identical(previous, given) {
    spec x = substituted(given, bend)
    ring.same_residual(
      a,
      c,
      6.0 * (after.slope - before.slope),
      [x.constant, bend.constant, next.constant],
      [0.0, bend.constant, next.constant],
    )
    ring.same_residual(
      a,
      c,
      0.0,
      [x.of_first, bend.of_first, next.of_first],
      [1.0, bend.of_first, next.of_first],
    )
  }
}

proof fn first_solves(
  before: Chord,
  after: Chord,
  last: Unknown,
  second: Unknown,
  scale: Steepness,
) {
  spec whole = before.width + after.width

  require before.slope.abs() <= scale, after.slope.abs() <= scale
  require last.is_substituted(before.width, whole, scale)
  require second.is_substituted(after.width, whole, scale)

  spec first = first_bend(equation_between(before, after), last, second)

  claim first.abs() <= 168.0 * scale / whole
  claim solves(before, after, last.value(first), given.value(first), second.value(first), scale)

  spec a = before.width
  spec c = after.width
  ring.closing(
    a,
    c,
    6.0 * (after.slope - before.slope),
    last.constant,
    last.of_first,
    second.constant,
    second.of_first,
    scale,
  )
  ring.term(a, last.constant, last.of_first, first, whole, scale)
  ring.term(c, second.constant, second.of_first, first, whole, scale)
  prove given.value(first) == first

  spec x = last.value(first)
  spec z = second.value(first)
  ring.same_residual(
    a,
    c,
    6.0 * (after.slope - before.slope),
    [x, first, z],
    [x, given.value(first), z],
  )
}

proof fn values_solve(
  before: Chord,
  after: Chord,
  x: Unknown,
  y: Unknown,
  z: Unknown,
  first: F64,
  whole: Around,
  scale: Steepness,
) {
  spec a = before.width
  spec c = after.width

  require before.slope.abs() <= scale,
    after.slope.abs() <= scale,
    first.abs() <= 168.0 * scale / whole
  require x.is_substituted(a, whole, scale),
    y.is_substituted(a + c, whole, scale),
    z.is_substituted(c, whole, scale)
  require solves_for_any_first(before, after, x, y, z, whole, scale)

  claim solves(before, after, x.value(first), y.value(first), z.value(first), scale)

  ring.term(a, x.constant, x.of_first, first, whole, scale)
  ring.term(a + c, y.constant, y.of_first, first, whole, scale)
  ring.term(c, z.constant, z.of_first, first, whole, scale)
  ring.shares_cancel(
    a * x.of_first,
    2.0 * (a + c) * y.of_first,
    c * z.of_first,
    first,
    whole,
    scale,
  )
  ring.terms_sum(
    x.term(a, first),
    y.term(2.0 * (a + c), first),
    z.term(c, first),
    6.0 * (after.slope - before.slope),
    scale,
  )
}

spec fn Unknown.term(self, weight: F64, first: F64) -> ring.Term {
  ring.Term {
    whole: weight * @value(first),
    constant: weight * @constant,
    of_first: weight * @of_first * first,
  }
}

proof fn pose_is_bounded(
  point: CheckedPoint,
  chord: Chord,
  x: F64,
  y: F64,
  after: Chord,
  scale: Steepness,
) {
  require chord.slope.abs() <= scale
  require x.abs() <= 620.0 * scale / chord.width,
    y.abs() <= 620.0 * scale / (chord.width + after.width)

  claim pose_from(point, chord, x, y).is_bounded()

  ring.narrower(chord.width, after.width, y, 620.0 * scale)
  ring.start_slope(chord.width, chord.slope, x, y, scale)
}

proof fn pieces_are_cubic(
  curve: Curve,
  points: [CheckedPoint],
  chords: [Chord],
  bends: [F64],
  scale: Steepness,
) {
  spec count = points.size

  require is_spaced(points),
    curve.knots.size == count,
    chords.size == count,
    bends.size == count + 1
  require identical(bends[0], bends[count]), are_within(chords, scale)
  require every point in points { point.position.abs() / 360.0 <= scale }
  require every i in 0..count {
    identical(chords[i].width, width_from(points, i))
      and identical(chords[i].slope, slope_from(points, i))
  }

  require every i in 0..count {
    identical(curve.knots[i].angle, points[i].angle)
      and identical(curve.knots[i].pose, pose_from(points[i], chords[i], bends[i], bends[i + 1]))
  }

  require solves(chords[count - 1], chords[0], bends[count - 1], bends[0], bends[1], scale)
  require every i in 1..count {
    solves(chords[i - 1], chords[i], bends[i - 1], bends[i], bends[i + 1], scale)
  }

  claim is_made_of_cubics(curve, fitting_factor * scale) and has_no_sliver(curve)

  prove every i in 0..count {
    identical(curve.piece(i).end.angle - curve.piece(i).start.angle, chords[i].width)
  }

  prove every i in 0..count - 1 { is_cubic(curve.piece(i), fitting_factor * scale) } by {
    piece_is_cubic(
      curve.piece(i),
      points[i],
      points[i + 1],
      chords[i],
      chords[i + 1],
      bends[i + 2],
      scale,
    )
  }

  piece_is_cubic(
    curve.piece(count - 1),
    points[count - 1],
    points[0],
    chords[count - 1],
    chords[0],
    bends[1],
    scale,
  )
}

// The piece is over `chord`, from one point to the next, and `z` is the bend at the point after.
proof fn piece_is_cubic(
  piece: Piece,
  from: CheckedPoint,
  to: CheckedPoint,
  chord: Chord,
  after: Chord,
  z: F64,
  scale: Steepness,
) {
  spec x = piece.start.pose.bend
  spec y = piece.end.pose.bend
  spec a = chord.width
  spec c = after.width

  require identical(piece.end.angle - piece.start.angle, a)
  require identical(chord.slope, (to.position - from.position) / a)
  require identical(piece.start.pose, pose_from(from, chord, x, y))
  require identical(piece.end.pose, pose_from(to, after, y, z))
  require chord.slope.abs() <= scale, after.slope.abs() <= scale
  require from.position.abs() / 360.0 <= scale, to.position.abs() / 360.0 <= scale
  require solves(chord, after, x, y, z, scale)

  claim is_cubic(piece, fitting_factor * scale)

  ring.narrower(a, c, y, 620.0 * scale)
  ring.start_slope(a, chord.slope, x, y, scale)
  ring.start_slope(c, after.slope, y, z, scale)
  ring.positions_meet(a, from.position, to.position, x, y, scale)
  ring.slopes_meet(a, c, chord.slope, after.slope, x, y, z, scale)
  prove is_no_larger(piece.start.pose, a, fitting_factor * scale)
  prove is_no_larger(piece.end.pose, a, fitting_factor * scale)
}
