// Fits the periodic cubic spline. Of all the repeating curves through the points, it's the one with
// the least mean square acceleration, and its acceleration never jumps.

import ./curve { Curve }
import ./piece { Knot, Pose }
import ./points { CheckedPoint, is_spaced }
import ./units { revolution }

// The straight line from one point to the next.
data Chord { width: F64, slope: F64 }

// Returns the spline through points that are in shaft order.
pub fn fit(points: [CheckedPoint]) -> Curve {
  require not points.is_empty()
  proved require is_spaced(points)

  claim every point in points { result.has_knot_at(point.angle, point.position) }

  chords = List.filled_by(points.size, i => chord_from(points, i))
  bends = solve_bends(chords)

  var knots = List<Knot>()
  for i, point in points {
    slope = chords[i].slope - chords[i].width * (2.0 * bends[i] + bends[i + 1]) / 6.0
    pose = Pose { position: point.position, slope, bend: bends[i] }
    knots.push(Knot(point.angle, pose))
  }

  Curve { knots }
}

fn chord_from(points: [CheckedPoint], index: Size) -> Chord {
  require index < points.size

  is_last = index + 1 == points.size
  (start, end) = (points[index], points[if is_last { 0 } else { index + 1 }])
  width = end.angle + (if is_last { revolution } else { 0.0 }) - start.angle
  Chord { width, slope: (end.position - start.position) / width }
}

// The condition for the slope not to jump at a point, in terms of the bends at and beside it:
// `before * previous bend + own * bend + after * next bend == total`.
data Equation { before: F64, own: F64, after: F64, total: F64 }

fn equation_between(before: Chord, after: Chord) -> Equation {
  Equation {
    before: before.width,
    own: 2.0 * (before.width + after.width),
    after: after.width,
    total: 6.0 * (after.slope - before.slope),
  }
}

// A bend that isn't known yet: `constant + of_first * first bend + of_next * next bend`.
data Unknown { constant: F64 = 0.0, of_first: F64 = 0.0, of_next: F64 = 0.0 }

// Returns the bend at each point, and then the first one again.
//
// The equations form a ring, so this treats the first bend as given, finds the others in terms of
// it, and then settles it by its own equation. Each `own` is twice its `before` and `after`
// together, so no divisor comes near zero, and rounding errors don't grow.
fn solve_bends(chords: [Chord]) -> List<F64> {
  require not chords.is_empty()

  count = chords.size
  var bends = List.filled(count + 1, Unknown { of_first: 1.0 })

  // Take the previous bend out of each equation.
  for i in 1..count {
    (equation, previous) = (equation_between(chords[i - 1], chords[i]), bends[i - 1])
    divisor = equation.own + equation.before * previous.of_next
    bends[i] = Unknown {
      constant: (equation.total - equation.before * previous.constant) / divisor,
      of_first: -equation.before * previous.of_first / divisor,
      of_next: -equation.after / divisor,
    }
  }

  // Then take out the next bend.
  for i in reverse 1..count {
    (bend, next) = (bends[i], bends[i + 1])
    bends[i] = Unknown {
      constant: bend.constant + bend.of_next * next.constant,
      of_first: bend.of_first + bend.of_next * next.of_first,
    }
  }

  closing = equation_between(chords[count - 1], chords[0])
  (last, second) = (bends[count - 1], bends[1])
  first = (closing.total - closing.before * last.constant - closing.after * second.constant)
    / (closing.own + closing.before * last.of_first + closing.after * second.of_first)

  bends.map(bend => bend.constant + bend.of_first * first)
}
