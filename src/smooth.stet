// What it means for a curve to be smooth. This is only for claims, and proofs/README.md is the
// guide to proving them.
//
// A piece works out its position, slope and bend from separate control values. They only describe
// one motion if its knots agree with each other, as the ends of a cubic do.

import ./curve { Curve }
import ./piece { Piece, Pose, part_is_cubic }
import ./points { CheckedPoint, is_spaced }

// A slope, in mm/degree, that rounding errors are measured against, as `steepness_of` returns.
// Points are at most 2e9 mm and at least 1e-9 degrees apart.
pub type Steepness = F64 where 1e-30 <= it <= 2.1e18

// A fitted piece's `size`, for `is_cubic`, is this many times its points' steepness. The proofs
// bound a bend times its piece's width by 620 times the steepness in a spline, and by 270 in a
// bridge, and this is a round number above both.
pub const fitting_factor = 1000.0

// A part that's cut from a piece gets this many times the piece's `size`. It's hardly larger, but
// `is_cubic` ties its tolerance to the size, and both of the part's ends have been rounded again.
// The bound on their positions' errors alone comes to 100 times the piece's tolerance, and this
// leaves room for those of the slopes and bends.
pub const cutting_factor = 300.0

// Returns true if a bend that changes steadily, for `width` degrees, takes one pose to the other.
// So the bend is the rate of change of the slope, and the slope is that of the position. The
// tolerance is a slope, in mm/degree, and the position may be off by a revolution's worth of it.
pub spec fn leads_to(from: Pose, to: Pose, width: F64, tolerance: F64) -> Bool {
  slope_change = width * (from.bend + to.bend) / 2.0
  mean_slope = from.slope + width * (2.0 * from.bend + to.bend) / 6.0
  (to.slope - from.slope - slope_change).abs() <= tolerance
    and (to.position - from.position - width * mean_slope).abs() <= 360.0 * tolerance
}

// Returns true if the piece is no larger than `size`, which is a slope, and its ends are those of
// one cubic, to within the rounding errors of numbers that large.
pub spec fn is_cubic(piece: Piece, size: F64) -> Bool {
  opaque
  width = piece.end.angle - piece.start.angle
  is_no_larger(piece.start.pose, width, size)
    and is_no_larger(piece.end.pose, width, size)
    and leads_to(piece.start.pose, piece.end.pose, width, 1e-14 * size)
}

pub spec fn is_no_larger(pose: Pose, width: F64, size: F64) -> Bool {
  pose.position.abs() <= 360.0 * size
    and pose.slope.abs() <= size
    and (width * pose.bend).abs() <= size
}

pub spec fn is_made_of_cubics(curve: Curve, size: F64) -> Bool {
  every i in 0..curve.knots.size { is_cubic(curve.piece(i), size) }
}

pub proof fn cubics_can_be_cut(curve: Curve, size: F64) {
  require 0.0 <= size <= 1e25, is_made_of_cubics(curve, size)

  claim every i in 0..curve.knots.size { curve.piece(i).can_be_cut() } by {
    cubic_can_be_cut(curve.piece(i), size)
  }
}

proof fn cubic_can_be_cut(piece: Piece, size: F64) {
  require 0.0 <= size <= 1e25, is_cubic(piece, size)
  claim piece.can_be_cut()
}

// Cutting a curve keeps it smooth.
pub proof fn cuts_are_cubics(curve: Curve, cut: Curve, size: F64) {
  require 1e-27 <= size <= 1e25, is_made_of_cubics(curve, size), has_no_sliver(curve)
  require every i in 0..cut.knots.size { curve.has_part(cut.piece(i)) }

  claim is_made_of_cubics(cut, cutting_factor * size)

  prove every i in 0..cut.knots.size { is_cubic(cut.piece(i), cutting_factor * size) } by {
    prove every j in 0..curve.knots.size {
      if curve.piece(j).has_on_it(cut.piece(i).start)
          and curve.piece(j).has_on_it(cut.piece(i).end) {
        is_cubic(cut.piece(i), cutting_factor * size)
      }
    } by {
      part_is_cubic(curve.piece(j), cut.piece(i), size)
    }
  }
}

// Returns true if each piece of a curve is a cubic, to within 3e-9 of its points' steepness.
pub spec fn is_smooth(curve: Curve, points: [CheckedPoint]) -> Bool {
  is_spaced(points)
    and is_made_of_cubics(curve, cutting_factor * (fitting_factor * steepness_of(points)))
}

pub spec fn has_no_sliver(curve: Curve) -> Bool {
  every i in 0..curve.knots.size {
    curve.piece(i).end.angle - curve.piece(i).start.angle >= 1e-10
  }
}

// Returns the slope that rounding errors are measured against. It's that of the steepest straight
// line from a point to the next, or of one that reaches the furthest position in a revolution.
pub spec fn steepness_of(points: [CheckedPoint]) -> F64 {
  require is_spaced(points)

  steepness_of_first(points.size, points)
}

spec fn steepness_of_first(count: Int, points: [CheckedPoint]) -> F64 {
  require is_spaced(points), 0 <= count <= points.size

  claim 1e-30 <= result <= 2.1e18
  claim every i in 0..count {
    slope_from(points, i).abs() <= result and points[i].position.abs() / 360.0 <= result
  }

  if count == 0 { return 1e-30 }
  last = max(slope_from(points, count - 1).abs(), points[count - 1].position.abs() / 360.0)
  max(steepness_of_first(count - 1, points), last)
}

pub spec fn slope_from(points: [CheckedPoint], index: Int) -> F64 {
  require is_spaced(points), 0 <= index < points.size

  claim result.abs() <= 2.1e18

  next = points[if index + 1 == points.size { 0 } else { index + 1 }]
  (next.position - points[index].position) / width_from(points, index)
}

pub spec fn width_from(points: [CheckedPoint], index: Int) -> F64 {
  require is_spaced(points), 0 <= index < points.size

  claim 1e-9 <= result <= 720.0

  end = if index + 1 == points.size { points[0].angle + 360.0 } else { points[index + 1].angle }
  end - points[index].angle
}
