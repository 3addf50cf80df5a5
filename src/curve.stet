// A curve that repeats with each revolution of the shaft.

import ./piece { Knot, Piece, Pose }
import ./units { Angle, revolution }

// The knots of one revolution, which begins at the first of them.
pub data Curve { knots: List<Knot> }
  where not knots.is_empty()
    and knots[0].angle < revolution
    and (every i in 1..knots.size { knots[i - 1].angle < knots[i].angle })
    and knots[knots.size - 1].angle < knots[0].angle + revolution

// Returns the piece that starts at a knot. The last piece ends at the first knot, one revolution
// later, so that join is like any other.
pub fn Curve.piece(self, index: Size) -> Piece {
  require index < @knots.size

  first = @knots[0]
  end = @knots.get(index + 1) else Knot { angle: first.angle + revolution, pose: first.pose }
  Piece { start: @knots[index], end }
}

pub fn Curve.pose_at(self, angle: Angle) -> Pose {
  // A bound on every control value holds at every angle.
  claim every low: F64, high: F64 {
    if @positions_within(low, high) { low <= result.position <= high }
  }

  claim every peak: F64 {
    if @slopes_within(peak) { result.slope.abs() <= peak }
  }

  claim every peak: F64 {
    if @bends_within(peak) { result.bend.abs() <= peak }
  }

  unwrapped = if angle < @knots[0].angle { angle + revolution } else { angle }
  passed = @knots.partition_point(knot => knot.angle <= unwrapped)
  @piece(passed - 1).pose_at(unwrapped)
}

pub spec fn Curve.positions_within(self, low: F64, high: F64) -> Bool {
  every i in 0..@knots.size {
    @piece(i).position_controls().all(control => low <= control <= high)
  }
}

pub spec fn Curve.slopes_within(self, peak: F64) -> Bool {
  every i in 0..@knots.size {
    @piece(i).slope_controls().all(control => control.abs() <= peak)
  }
}

pub spec fn Curve.bends_within(self, peak: F64) -> Bool {
  every i in 0..@knots.size {
    @piece(i).bend_controls().all(control => control.abs() <= peak)
  }
}
