// Fits the curve for a list with dwells. It moves one way only from each point to the next, so it
// never swings past one, and it stands still between two at one position, such as a dwell's ends.
//
// It chooses a pose for each point, as near to a spline's as that allows, and bridges the gaps.

import ./bridge { bridge }
import ./curve { Curve }
import ./piece { Knot, Pose }
import ./points { CheckedPoint, is_spaced }
import ./spline { Chord, chord_from }

// Returns the curve through points that are in shaft order.
pub fn fit(points: [CheckedPoint]) -> Curve {
  require not points.is_empty()
  proved require is_spaced(points)

  count = points.size
  chords = List.filled_by(count, i => chord_from(points, i))
  slopes = solve_slopes(chords)
  taught = Curve { knots: List.filled_by(count, i => knot_for(i, points, chords, slopes)) }

  // A gap takes three knots, apart from one that takes six, which follows one that takes one.
  var knots = List<Knot>()
  knots.reserve_exact(7 * count / 2)
  for i, chord in chords {
    gap = taught.piece(i)
    knots.push(gap.start)
    if chord.slope == 0.0 { continue }

    if chords[previous(i, count)].slope == 0.0 and chords[next(i, count)].slope == 0.0 {
      middle = halfway(gap.start, gap.end, chord)
      knots.extend(bridge(gap.start, middle))
      knots.push(middle)
      knots.extend(bridge(middle, gap.end))
    } else {
      knots.extend(bridge(gap.start, gap.end))
    }
  }

  Curve { knots }
}

fn previous(index: Size, count: Size) -> Size {
  if index == 0 { count - 1 } else { index - 1 }
}

fn next(index: Size, count: Size) -> Size {
  if index + 1 == count { 0 } else { index + 1 }
}

// Each sweep at least halves the slopes' distance from the spline's, and usually divides it by
// three. What's left can't cause a jolt, since the bridges join whatever poses they're given.
const sweeps = 30

// Returns the slope at each point. It solves the spline's equations one at a time, over and over,
// so that the points beside one whose slope had to be limited can make up for it.
fn solve_slopes(chords: [Chord]) -> List<F64> {
  count = chords.size
  var slopes = List.filled(count, 0.0)
  for _ in 0..sweeps {
    for i, after in chords {
      before = chords[previous(i, count)]
      wanted = spline_slope(before, after, slopes[previous(i, count)], slopes[next(i, count)])
      slopes[i] = limited(wanted, before.slope, after.slope)
    }
  }

  slopes
}

// Returns the slope at which the cubics on each side of a point have the same bend there.
fn spline_slope(before: Chord, after: Chord, previous_slope: F64, next_slope: F64) -> F64 {
  (
    after.width * (3.0 * before.slope - previous_slope)
      + before.width * (3.0 * after.slope - next_slope)
  ) / (2.0 * (before.width + after.width))
}

// Keeps a point's slope from half of its gentler chord's, so that the arm flows through it, to
// twice that, beyond which a bridge could double back. It's 0 where the arm turns or stands still.
fn limited(slope: F64, before: F64, after: F64) -> F64 {
  gentler = nearer_to_zero(before, after)
  if gentler == 0.0 { return 0.0 }
  slope.clamp(min(gentler / 2.0, 2.0 * gentler), max(gentler / 2.0, 2.0 * gentler))
}

// Where a slope was limited, the cubics on each side of a point want different bends. Either side
// can do with less than it wants, and still go one way only.
fn knot_for(index: Size, points: [CheckedPoint], chords: [Chord], slopes: [F64]) -> Knot {
  (back, on) = (previous(index, points.size), next(index, points.size))
  (point, slope) = (points[index], slopes[index])
  arriving = -first_bend(chords[back], slope, slopes[back])
  leaving = first_bend(chords[index], slope, slopes[on])
  Knot {
    angle: point.angle,
    pose: Pose { position: point.position, slope, bend: nearer_to_zero(arriving, leaving) },
  }
}

// Returns the bend at the start of the cubic that spans a chord with these slopes at its ends.
fn first_bend(chord: Chord, start_slope: F64, end_slope: F64) -> F64 {
  (6.0 * chord.slope - 4.0 * start_slope - 2.0 * end_slope) / chord.width
}

// Returns whichever number is nearer to 0, or 0 unless they're on the same side of it.
fn nearer_to_zero(a: F64, b: F64) -> F64 {
  if a > 0.0 and b > 0.0 { min(a, b) } else if a < 0.0 and b < 0.0 { max(a, b) } else { 0.0 }
}

// Returns the middle of a move from rest to rest. For h mm in T seconds, one bridge would peak at
// 8h/T². Two that meet here peak at 1.875h/T and 6h/T², where a cycloidal cam has 2 and 2π.
fn halfway(from: Knot, to: Knot, chord: Chord) -> Knot {
  position = (from.pose.position + to.pose.position) / 2.0
  Knot {
    angle: (from.angle + to.angle) / 2.0,
    pose: Pose { position, slope: 1.875 * chord.slope, bend: 0.0 },
  }
}
