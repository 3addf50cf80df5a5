// Fits the curve for a list with dwells. It moves one way only from each point to the next, so it
// never swings past one, and it stands still between two at one position, such as a dwell's ends.
//
// It chooses a pose for each point, as near to a spline's as that allows, and bridges the gaps.

part proofs/monotone

import ./bridge { are_joined, bridge, can_bridge, is_moderate, narrowest_bridge }
import ./curve { Curve }
import ./piece { Knot, Piece, Pose }
import ./points { CheckedPoint, is_spaced }
import ./shaft { next_index, previous_index }
import ./smooth { Steepness, fitting_factor, has_no_sliver, is_made_of_cubics, steepness_of }
import ./spline { Chord, chord_from }
import ./units { Millimeters }

// Returns the curve through points that are in shaft order.
pub fn fit(points: [CheckedPoint]) -> Curve {
  require not points.is_empty()
  proved require is_spaced(points)

  claim every point in points { result.has_knot_at(point.angle, point.position) }
  claim is_made_of_cubics(result, fitting_factor * steepness_of(points))
  claim has_no_sliver(result)
  claim every i, point in points {
    other = points[next_index(i, points.size)]
    if point.position == other.position {
      result.has_rest(point.angle, other.angle, point.position)
    }
  }

  spec scale = steepness_of(points)
  count = points.size
  chords = List.filled_by(count, i => chord_from(points, i))
  proof chords_are_within(points, chords)
  slopes = solve_slopes(chords)
  taught = taught_knots(points, chords, slopes, proof_only(scale))
  proof gaps_can_be_bridged(taught, points, chords, scale)
  bridge_gaps(taught, chords, proof_only(scale))
}

// Returns the curve that has the taught knots, and a bridge or two in each gap that isn't flat.
fn bridge_gaps(taught: Curve, chords: [Chord], scale: ProofOnly<Steepness>) -> Curve {
  require chords.size == taught.knots.size
  proved require every i, chord in chords { is_gap(taught.piece(i), chord, scale) }

  claim every knot in taught.knots { result.knots.has(knot) }
  claim is_made_of_cubics(result, fitting_factor * scale) and has_no_sliver(result)
  claim every i, chord in chords {
    if chord.slope == 0.0 {
      any j in 0..result.knots.size {
        identical(result.knots[j], taught.knots[i])
          and identical(
            result.knots[next_index(j, result.knots.size)],
            taught.knots[next_index(i, chords.size)],
          )
      }
    }
  }

  // A gap takes three knots, apart from one that takes six, which follows one that takes one.
  count = chords.size
  var knots = List<Knot>()
  knots.reserve_exact(7 * count / 2)
  spec var starts: List<Int> = [0]
  for index, chord in chords {
    invariant starts.size == index + 1 and starts[0] == 0 and starts[index] == knots.size
    invariant every i in 0..index {
      0 <= starts[i] < knots.size and identical(knots[starts[i]], taught.knots[i])
    }

    invariant every i in 0..index {
      if chords[i].slope == 0.0 { starts[i + 1] == starts[i] + 1 }
    }

    invariant if index > 0 { are_joined_up_to(knots, taught.piece(index - 1).end, scale) }

    gap = taught.piece(index)
    if chord.slope == 0.0 {
      knots.push(gap.start)
    } else if chords[previous_index(index, count)].slope == 0.0
        and chords[next_index(index, count)].slope == 0.0 {
      middle = halfway(gap, chord, scale)
      add_bridge(edit knots, gap.start, middle, scale)
      add_bridge(edit knots, middle, gap.end, scale)
    } else {
      add_bridge(edit knots, gap.start, gap.end, scale)
    }

    spec starts = starts + [knots.size]
  }

  curve = Curve { knots }
  prove every i in 0..curve.knots.size {
    are_joined(curve.piece(i).start, curve.piece(i).end, scale)
  }

  curve
}

// Adds `from` and the knots that lead on from it, but not `to`.
fn add_bridge(edit knots: List<Knot>, from: Knot, to: Knot, scale: ProofOnly<Steepness>) {
  proved require can_bridge(from, to, scale) and are_joined_up_to(knots, from, scale)

  claim knots.size == (old knots).size + 3 and identical(knots[(old knots).size], from)
  claim every i, knot in old knots { identical(knots[i], knot) }
  claim are_joined_up_to(knots, to, scale)

  [first, second] = bridge(from, to, scale)
  knots.push(from)
  knots.push(first)
  knots.push(second)
}

// Each sweep at least halves the slopes' distance from the spline's, and usually divides it by
// three. What's left can't cause a jolt, since the bridges join whatever poses they're given.
const sweeps = 30

// Returns the slope at each point. It solves the spline's equations one at a time, over and over,
// so that the points beside one whose slope had to be limited can make up for it.
fn solve_slopes(chords: [Chord]) -> List<F64> {
  proved require every chord in chords { chord.slope.abs() <= 2.1e18 }

  claim are_limited(result, chords)

  count = chords.size
  var slopes = List.filled(count, 0.0)
  for _ in 0..sweeps {
    invariant are_limited(slopes, chords)

    for i, after in chords {
      invariant are_limited(slopes, chords)

      (back, on) = (previous_index(i, count), next_index(i, count))
      before = chords[back]
      wanted = spline_slope(before, after, slopes[back], slopes[on])
      slopes[i] = limited(wanted, before.slope, after.slope)
    }
  }

  slopes
}

// Returns the slope at which the cubics on each side of a point have the same bend there.
fn spline_slope(before: Chord, after: Chord, previous_slope: F64, next_slope: F64) -> F64 {
  claim if before.slope.abs() <= 1e19
      and after.slope.abs() <= 1e19
      and previous_slope.abs() <= 1e19
      and next_slope.abs() <= 1e19 {
    result.is_finite()
  }

  (
    after.width * (3.0 * before.slope - previous_slope)
      + before.width * (3.0 * after.slope - next_slope)
  ) / (2.0 * (before.width + after.width))
}

// Keeps a point's slope from half of its gentler chord's, so that the arm flows through it, to
// twice that, beyond which a bridge could double back. It's 0 where the arm turns or stands still.
fn limited(slope: F64, before: F64, after: F64) -> F64 {
  proved require slope.is_finite() and before.abs() <= 2.1e18 and after.abs() <= 2.1e18

  claim result.abs() <= 2.0 * before.abs() and result.abs() <= 2.0 * after.abs()

  gentler = nearer_to_zero(before, after)
  (least, most) = (gentler.abs() / 2.0, 2.0 * gentler.abs())
  prove 0.0 <= least and most <= 2.0 * before.abs() and most <= 2.0 * after.abs()
  if gentler < 0.0 { -min(max(-slope, least), most) } else { min(max(slope, least), most) }
}

// Returns a knot for each point. They don't make a smooth curve until their gaps are bridged.
fn taught_knots(
  points: [CheckedPoint],
  chords: [Chord],
  slopes: [F64],
  scale: ProofOnly<Steepness>,
) -> Curve {
  require chords.size == points.size
  proved require is_spaced(points)
    and are_limited(slopes, chords)
    and are_within(points, chords, scale)

  claim result.knots.size == points.size
  claim every i, point in points {
    suits(result.knots[i], point, chords[previous_index(i, points.size)], chords[i], scale)
  }

  var knots = List<Knot>()
  knots.reserve_exact(points.size)
  for index, point in points {
    invariant knots.size == index
    invariant every i in 0..index {
      suits(knots[i], points[i], chords[previous_index(i, points.size)], chords[i], scale)
    }

    (back, on) = (previous_index(index, points.size), next_index(index, points.size))
    around = [slopes[back], slopes[index], slopes[on]]
    knots.push(knot_for(point, chords[back], chords[index], around, scale))
  }

  Curve { knots }
}

// Where a slope was limited, the cubics on each side of a point want different bends. Either side
// can do with less than it wants, and still go one way only.
fn knot_for(
  point: CheckedPoint,
  before: Chord,
  after: Chord,
  slopes: [F64; 3],
  scale: ProofOnly<Steepness>,
) -> Knot {
  proved require point.position.abs() / 360.0 <= scale
  proved require before.slope.abs() <= scale
    and is_limited(slopes[0], before)
    and is_limited(slopes[1], before)
  proved require after.slope.abs() <= scale
    and is_limited(slopes[1], after)
    and is_limited(slopes[2], after)

  claim suits(result, point, before, after, scale)

  [previous_slope, slope, next_slope] = slopes
  arriving = -first_bend(before, slope, previous_slope)
  leaving = first_bend(after, slope, next_slope)
  proof bend_is_moderate(before, slope, previous_slope, scale)
  proof bend_is_moderate(after, slope, next_slope, scale)
  Knot {
    angle: point.angle,
    pose: Pose { position: point.position, slope, bend: nearer_to_zero(arriving, leaving) },
  }
}

// Returns the bend at the start of the cubic that spans a chord with these slopes at its ends.
fn first_bend(chord: Chord, start_slope: F64, end_slope: F64) -> F64 {
  (6.0 * chord.slope - 4.0 * start_slope - 2.0 * end_slope) / chord.width
}

// Returns whichever number is nearer to 0, or 0 unless they're on the same side of it.
fn nearer_to_zero(a: F64, b: F64) -> F64 {
  if a > 0.0 and b > 0.0 { min(a, b) } else if a < 0.0 and b < 0.0 { max(a, b) } else { 0.0 }
}

// Returns the middle of a move from rest to rest. For h mm in T seconds, one bridge would peak at
// 8h/T². Two that meet here peak at 1.875h/T and 6h/T², where a cycloidal cam has 2 and 2π.
fn halfway(gap: Piece, chord: Chord, scale: ProofOnly<Steepness>) -> Knot {
  proved require is_gap(gap, chord, scale)

  claim can_bridge(gap.start, result, scale) and can_bridge(result, gap.end, scale)

  (from, to) = (gap.start, gap.end)
  position = (from.pose.position + to.pose.position) / 2.0
  proof angles_halve(from.angle, to.angle)
  spec angle = (from.angle + to.angle) / 2.0
  proof half_is_moderate(from.pose, chord.width, angle - from.angle, scale)
  proof half_is_moderate(to.pose, chord.width, to.angle - angle, scale)
  proof rises_halve(from.pose.position, to.pose.position, chord.width, angle - from.angle, scale)
  proof rises_halve(from.pose.position, to.pose.position, chord.width, to.angle - angle, scale)
  Knot {
    angle: (from.angle + to.angle) / 2.0,
    pose: Pose { position, slope: 1.875 * chord.slope, bend: 0.0 },
  }
}
