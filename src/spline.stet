// Fits the periodic cubic spline. Of all the repeating curves through the points, it's the one with
// the least mean square acceleration, and its acceleration never jumps.

part proofs/spline

import ./curve { Curve }
import ./piece { Knot, Piece, Pose }
import ./points { CheckedPoint, gap_after, is_spaced }
import ./proofs/ring
import ./shaft { next_index }
import ./smooth {
  Steepness, fitting_factor, has_no_sliver, is_cubic, is_made_of_cubics, is_no_larger, slope_from,
  steepness_of, width_from,
}

// The straight line from one point to the next.
pub data Chord { width: F64, slope: F64 } where 1e-9 <= width <= 720.0

// Returns the spline through points that are in shaft order.
pub fn fit(points: [CheckedPoint]) -> Curve {
  require not points.is_empty()
  proved require is_spaced(points)

  claim every point in points { result.has_knot_at(point.angle, point.position) }
  claim is_made_of_cubics(result, fitting_factor * steepness_of(points))
  claim has_no_sliver(result)

  spec scale = steepness_of(points)
  chords = List.filled_by(points.size, i => chord_from(points, i))
  bends = solve_bends(chords, proof_only(scale))

  var knots = List<Knot>()
  for i, point in points {
    invariant knots.size == i
    invariant every j in 0..i {
      identical(knots[j].angle, points[j].angle)
        and identical(knots[j].pose, pose_from(points[j], chords[j], bends[j], bends[j + 1]))
    }

    spec next = if i + 1 == points.size { 0 } else { i + 1 }
    prove solves(chords[i], chords[next], bends[i], bends[i + 1], bends[next + 1], scale)
    proof pose_is_bounded(point, chords[i], bends[i], bends[i + 1], chords[next], scale)
    knots.push(Knot {
      angle: point.angle,
      pose: pose_from(point, chords[i], bends[i], bends[i + 1]),
    })
  }

  curve = Curve { knots }
  proof pieces_are_cubic(curve, points, chords, bends, scale)
  curve
}

// Returns the pose at the start of a chord, given the bends at its two ends.
fn pose_from(point: CheckedPoint, chord: Chord, bend: F64, next_bend: F64) -> Pose {
  slope = chord.slope - chord.width * (2.0 * bend + next_bend) / 6.0
  Pose { position: point.position, slope, bend }
}

pub fn chord_from(points: [CheckedPoint], index: Size) -> Chord {
  require index < points.size
  proved require is_spaced(points)

  claim identical(result.width, width_from(points, index))
  claim identical(result.slope, slope_from(points, index))

  (start, end) = (points[index], points[next_index(index, points.size)])
  width = gap_after(points, index)
  Chord { width, slope: (end.position - start.position) / width }
}

// The condition for the slope not to jump at a point, in terms of the bends at and beside it:
// `before * previous bend + own * bend + after * next bend == total`.
data Equation { before: F64, own: F64, after: F64, total: F64 }

fn equation_between(before: Chord, after: Chord) -> Equation {
  Equation {
    before: before.width,
    own: 2.0 * (before.width + after.width),
    after: after.width,
    total: 6.0 * (after.slope - before.slope),
  }
}

// A bend that isn't known yet: `constant + of_first * first bend + of_next * next bend`.
data Unknown { constant: F64 = 0.0, of_first: F64 = 0.0, of_next: F64 = 0.0 }

// The first bend, in terms of itself.
const given = Unknown { of_first: 1.0 }

// Returns the bend at each point, and then the first one again.
//
// The equations form a ring, so this treats the first bend as given, finds the others in terms of
// it, and then settles it by its own equation. Each `own` is twice its `before` and `after`
// together, so no divisor comes near zero, and rounding errors don't grow.
fn solve_bends(chords: [Chord], scale: ProofOnly<Steepness>) -> List<F64> {
  require not chords.is_empty()
  proved require are_within(chords, scale)

  spec last = chords.size - 1

  claim result.size == chords.size + 1 and identical(result[0], result[last + 1])
  claim solves(chords[last], chords[0], result[last], result[0], result[1], scale)
  claim every i in 1..chords.size {
    solves(chords[i - 1], chords[i], result[i - 1], result[i], result[i + 1], scale)
  }

  count = chords.size
  var bends = List.filled(count + 1, given)
  spec whole = chords[last].width + chords[0].width
  proof first_is_bounded(chords[last], chords[0], scale)

  for i in 1..count {
    invariant bends.size == count + 1
      and identical(bends[0], given)
      and identical(bends[count], given)
    invariant every j in 0..i { bends[j].is_eliminated(chords[j].width, whole, scale) }
    invariant every j in 1..i {
      identical(bends[j], eliminated(equation_between(chords[j - 1], chords[j]), bends[j - 1]))
    }

    proof eliminated_is_bounded(chords[i - 1], chords[i], bends[i - 1], whole, scale)
    bends[i] = eliminated(equation_between(chords[i - 1], chords[i]), bends[i - 1])
  }

  spec swept = bends
  proof fits_each_side(chords[last], chords[0], given, whole, scale)
  for i in reverse 1..count {
    invariant bends.size == count + 1 and identical(bends[count], given)
    invariant every j in 0..i { identical(bends[j], swept[j]) }
    invariant every j in i..count { identical(bends[j], substituted(swept[j], bends[j + 1])) }
    invariant every j in i..count + 1 { bends[j].is_substituted(chords[j - 1].width, whole, scale) }
    invariant every j in i..count { bends[j].is_substituted(chords[j].width, whole, scale) }

    proof substituted_solves(chords[i - 1], chords[i], swept[i - 1], bends[i + 1], whole, scale)
    bends[i] = substituted(bends[i], bends[i + 1])
    proof fits_each_side(chords[i - 1], chords[i], bends[i], whole, scale)
  }

  first = first_bend(equation_between(chords[count - 1], chords[0]), bends[count - 1], bends[1])
  proof first_solves(chords[last], chords[0], bends[last], bends[1], scale)
  prove every i in 1..count {
    solves(
      chords[i - 1],
      chords[i],
      bends[i - 1].value(first),
      bends[i].value(first),
      bends[i + 1].value(first),
      scale,
    )
  } by {
    substituted_solves(chords[i - 1], chords[i], swept[i - 1], bends[i + 1], whole, scale)
    values_solve(
      chords[i - 1],
      chords[i],
      bends[i - 1],
      bends[i],
      bends[i + 1],
      first,
      whole,
      scale,
    )
  }

  bends.map(bend => bend.value(first))
}

// Takes the previous bend out of an equation.
fn eliminated(equation: Equation, previous: Unknown) -> Unknown {
  divisor = equation.own + equation.before * previous.of_next
  Unknown {
    constant: (equation.total - equation.before * previous.constant) / divisor,
    of_first: (0.0 - equation.before * previous.of_first) / divisor,
    of_next: -equation.after / divisor,
  }
}

// Then takes out the next bend.
fn substituted(bend: Unknown, next: Unknown) -> Unknown {
  Unknown {
    constant: bend.constant + bend.of_next * next.constant,
    of_first: bend.of_first + bend.of_next * next.of_first,
  }
}

fn first_bend(closing: Equation, last: Unknown, second: Unknown) -> F64 {
  (closing.total - closing.before * last.constant - closing.after * second.constant)
    / (closing.own + closing.before * last.of_first + closing.after * second.of_first)
}

fn Unknown.value(self, first: F64) -> F64 { @constant + @of_first * first }
