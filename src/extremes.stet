// Adds a knot wherever the position or the slope turns around.
//
// A piece's control values always bound it, but they can lie far from it. Once its position and its
// slope each go only one way, they lie between the piece's own ends, so the bounds are tight. A cut
// that's missed or misplaced can only make the recommended speed too cautious, or name an overshoot
// that isn't the worst.

import ./curve { Curve }
import ./limits { CheckedLimits }
import ./piece { Knot, Piece }
import ./travel { is_clear_cut }

// Returns the same curve, with a knot at each of its extremes, and wherever else it takes one to
// tell whether the curve stays inside the travel.
pub fn cut_at_extremes(curve: Curve, limits: CheckedLimits) -> Curve {
  proved require every i in 0..curve.knots.size { curve.piece(i).can_be_cut() }

  claim identical(result.knots[0], curve.knots[0])
  claim every knot in curve.knots { result.knots.has(knot) }
  claim every i in 0..result.knots.size { is_clear_cut(result.piece(i), limits) }
  claim every i in 0..result.knots.size { curve.has_part(result.piece(i)) }

  // A piece turns at most three times. A list that grew instead would hold two copies of itself as
  // it did, and `heap_per_point` would depend on the curve's shape.
  var knots = List<Knot>()
  knots.reserve_exact(4 * curve.knots.size)
  for index in 0..curve.knots.size {
    invariant every i in 0..index { knots.has(curve.knots[i]) }
    invariant (index == 0) == knots.is_empty()
    invariant if index > 0 { identical(knots[0], curve.knots[0]) }
    invariant every i in 1..knots.size { is_step(knots[i - 1], knots[i], curve, limits) }
    invariant if index > 0 {
      is_step(knots[knots.size - 1], curve.piece(index - 1).end, curve, limits)
    }

    piece = curve.piece(index)
    turns = turning_angles(piece)
    knots.push(piece.start)
    var next = next_knot(piece, piece.start, turns, limits)
    while next.angle < piece.end.angle {
      invariant every i in 1..knots.size { is_step(knots[i - 1], knots[i], curve, limits) }
      invariant piece.has_on_it(next) and piece.start.angle < next.angle
      invariant is_step(knots[knots.size - 1], next, curve, limits)
      decreases Int(piece.end.angle.ordered_bits()) - Int(next.angle.ordered_bits())

      knots.push(next)
      next = next_knot(piece, next, turns, limits)
    }
  }

  Curve { knots }
}

spec fn is_step(start: Knot, end: Knot, curve: Curve, limits: CheckedLimits) -> Bool {
  start.angle < end.angle
    and is_clear_cut(Piece { start, end }, limits)
    and curve.has_part(Piece { start, end })
}

// Returns the knot that comes after `start` on a piece. That's nearly always at the next of its
// turning angles, or at its end.
fn next_knot(piece: Piece, start: Knot, turns: [F64], limits: CheckedLimits) -> Knot {
  require piece.start.angle <= start.angle < piece.end.angle
  proved require piece.can_be_cut()

  claim start.angle < result.angle and piece.has_on_it(result)
  claim is_clear_cut(Piece { start, end: result }, limits)

  angle = turns.first_where(turn => start.angle < turn < piece.end.angle) else piece.end.angle
  var part = Piece { start, end: piece.knot_at(angle) }

  // Rounding leaves a little slope at an extreme. If that's at an end of the travel, it can carry a
  // control value outside, though the curve stays in. A shorter part has closer control values.
  while not is_clear_cut(part, limits) and part.middle() is some(middle) {
    invariant identical(part.start, start) and piece.has_on_it(part.end)
    decreases part.end.angle.ordered_bits()

    part = Piece { start, end: piece.knot_at(middle) }
  }

  part.end
}

// Returns the angles at which the piece's cubic has no slope or no bend, in rising order. They may
// be outside the piece.
fn turning_angles(piece: Piece) -> List<F64> {
  // At x degrees into the piece, the slope is ax² + bx + c.
  a = (piece.end.pose.bend - piece.start.pose.bend) / piece.width() / 2.0
  (b, c) = (piece.start.pose.bend, piece.start.pose.slope)

  // This form of the quadratic formula stays accurate when `a` is nearly zero. A root that doesn't
  // exist comes out as an infinity or a NaN.
  q = -(b + (b * b - 4.0 * a * c).sqrt().copysign(b)) / 2.0
  offsets = [q / a, c / q, -b / (2.0 * a)].filter(offset => offset.is_finite())
  offsets.map(offset => piece.start.angle + offset).sorted()
}
