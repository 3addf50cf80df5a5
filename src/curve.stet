// A curve that repeats with each revolution of the shaft.

import ./piece { Knot, Piece, Pose }
import ./units { Angle, Millimeters, revolution }

// The knots of one revolution, which begins at the first of them.
pub data Curve { knots: List<Knot> }
  where not knots.is_empty()
    and knots[0].angle < revolution
    and (every i in 1..knots.size { knots[i - 1].angle < knots[i].angle })
    and knots[knots.size - 1].angle < knots[0].angle + revolution

// How a curve gets from each taught place to the next.
pub type Shape =
  // It may swing past them. This is for a list without dwells.
  | spline
  // It moves one way only, so its lowest and highest positions were taught. This is for a list with
  // dwells.
  | monotone

// Returns the piece that starts at a knot. The last piece ends at the first knot, one revolution
// later, so that join is like any other.
pub fn Curve.piece(self, index: Size) -> Piece {
  require index < @knots.size

  first = @knots[0]
  end = @knots.get(index + 1) else Knot { angle: first.angle + revolution, pose: first.pose }
  Piece { start: @knots[index], end }
}

pub fn Curve.pose_at(self, angle: Angle) -> Pose {
  claim every knot in @knots {
    if knot.angle == angle { result == knot.pose }
  }

  // It comes from the piece that the angle is in. Before the first knot, that's a revolution later.
  claim every i in 0..@knots.size {
    (piece, unwrapped) = (@piece(i), if angle < @knots[0].angle { angle + 360.0 } else { angle })
    if piece.covers(unwrapped) { identical(result, piece.pose_at(unwrapped)) }
  }

  // That leaves an angle so near to the first knot that adding a revolution rounds it onto it.
  claim if angle < @knots[0].angle and angle + 360.0 >= @knots[0].angle + 360.0 {
    identical(result, @knots[0].pose)
  }

  claim result.slope.abs() <= 1e37 and result.bend.abs() <= 1e37

  // A bound on every control value holds at every angle.
  claim every low: F64, high: F64, trim: Millimeters {
    if @positions_within(low, high, trim) { low <= result.position + trim <= high }
  }

  claim every peak: F64 {
    if @slopes_within(peak) { result.slope.abs() <= peak }
  }

  claim every peak: F64 {
    if @bends_within(peak) { result.bend.abs() <= peak }
  }

  unwrapped = if angle < @knots[0].angle { angle + revolution } else { angle }
  passed = @knots.partition_point(knot => knot.angle <= unwrapped)
  proof knots_rise(@knots)
  @piece(passed - 1).pose_at(unwrapped)
}

pub proof fn knots_rise(knots: [Knot]) {
  require every i in 1..knots.size { knots[i - 1].angle < knots[i].angle }

  claim every j in 0..knots.size {
    every i in 0..j { knots[i].angle < knots[j].angle }
  }

  if knots.size > 1 { knots_rise(knots[..knots.size - 1]) }
}

// There's no jolt. Each piece ends where the next one starts, with the same position, slope and
// bend, and so does the last piece of a revolution.
pub proof fn pieces_join(curve: Curve, index: Size) {
  require index < curve.knots.size

  spec is_last = index == curve.knots.size - 1
  spec before = curve.piece(index)
  spec after = curve.piece(if is_last { 0 } else { index + 1 })

  claim before.end.angle == after.start.angle + (if is_last { 360.0 } else { 0.0 })
  claim before.pose_at(before.end.angle) == after.pose_at(after.start.angle)
}

pub spec fn Curve.has_knot_at(self, angle: F64, position: F64) -> Bool {
  @knots.any(knot => knot.angle == angle and knot.pose.position == position)
}

// Returns true if a piece runs from one angle to the other, and is at rest at both of its ends.
pub spec fn Curve.has_rest(self, from: F64, to: F64, position: F64) -> Bool {
  any i in 0..@knots.size { @rests_after(i, from, to, position) }
}

pub spec fn Curve.rests_after(self, index: Int, from: F64, to: F64, position: F64) -> Bool {
  require 0 <= index < @knots.size

  (knot, next) = (@knots[index], @knots[if index + 1 == @knots.size { 0 } else { index + 1 }])
  knot.angle == from
    and next.angle == to
    and knot.pose.is_still_at(position)
    and next.pose.is_still_at(position)
}

// Returns true if both of the part's knots are on one of the curve's pieces.
pub spec fn Curve.has_part(self, part: Piece) -> Bool {
  any i in 0..@knots.size {
    @piece(i).has_on_it(part.start) and @piece(i).has_on_it(part.end)
  }
}

pub spec fn Curve.positions_within(self, low: F64, high: F64, trim: Millimeters) -> Bool {
  every i in 0..@knots.size { @piece(i).stays_within(low, high, trim) }
}

pub spec fn Curve.slopes_within(self, peak: F64) -> Bool {
  every i in 0..@knots.size {
    @piece(i).slope_controls().all(control => control.abs() <= peak)
  }
}

pub spec fn Curve.bends_within(self, peak: F64) -> Bool {
  every i in 0..@knots.size {
    @piece(i).bend_controls().all(control => control.abs() <= peak)
  }
}
