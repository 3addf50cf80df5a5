// Adds a knot wherever the position or the slope turns around.
//
// A piece's control values always bound it, but they can lie far from it. Once its position and its
// slope each go only one way, they lie between the piece's own ends, so the bounds are tight. A cut
// that's missed or misplaced can only make the library too cautious.

import ./curve { Curve }
import ./piece { Knot, Piece }

// Returns the same curve, with a knot at each of its extremes.
pub fn cut_at_extremes(curve: Curve) -> Curve {
  claim every knot in curve.knots { result.knots.has(knot) }

  var knots = List<Knot>()
  for index in 0..curve.knots.size {
    invariant every i in 0..index { knots.has(curve.knots[i]) }
    invariant (index == 0) == knots.is_empty()
    invariant every i in 1..knots.size { knots[i - 1].angle < knots[i].angle }
    invariant if index > 0 { knots[0].angle == curve.knots[0].angle }
    invariant if index > 0 {
      knots[knots.size - 1].angle < curve.piece(index - 1).end.angle
    }

    piece = curve.piece(index)
    knots.push(piece.start)
    for angle in turning_angles(piece) {
      invariant every i in 0..index + 1 { knots.has(curve.knots[i]) }
      invariant not knots.is_empty() and knots[0].angle == curve.knots[0].angle
      invariant every i in 1..knots.size { knots[i - 1].angle < knots[i].angle }
      invariant piece.start.angle <= knots[knots.size - 1].angle < piece.end.angle

      if knots[knots.size - 1].angle < angle < piece.end.angle {
        knots.push(Knot(angle, piece.pose_at(angle)))
      }
    }
  }

  Curve { knots }
}

// Returns the angles at which the piece's cubic has no slope or no bend, in rising order. They may
// be outside the piece.
fn turning_angles(piece: Piece) -> List<F64> {
  // At x degrees into the piece, the slope is ax² + bx + c.
  a = (piece.end.pose.bend - piece.start.pose.bend) / piece.width() / 2.0
  (b, c) = (piece.start.pose.bend, piece.start.pose.slope)

  // This form of the quadratic formula stays accurate when `a` is nearly zero. A root that doesn't
  // exist comes out as an infinity or a NaN.
  q = -(b + (b * b - 4.0 * a * c).sqrt().copysign(b)) / 2.0
  offsets = [q / a, c / q, -b / (2.0 * a)].filter(offset => offset.is_finite())
  offsets.map(offset => piece.start.angle + offset).sorted()
}
