// One cubic piece of a curve, in Bézier form. Its position, slope and bend are each a weighted mean
// of a few control values, so a bound on those values holds at every angle of the piece.

part proofs/piece

import ./proofs/rounding { Bound, mix, near }
import ./proofs/span { Place }
import ./proofs/textbook { Cubic, Extent, mix_of_three }
import ./smooth { cutting_factor, is_cubic, is_no_larger, leads_to }
import ./units { Millimeters, trim_keeps_order }

// The arm's position in mm, and how it changes with the shaft's angle: its slope in mm/degree, and
// its bend in mm/degree².
pub data Pose { position: F64, slope: F64, bend: F64 }

// Inside these bounds, nothing that's worked out from a pose can overflow.
pub fn Pose.is_bounded(self) -> Bool {
  @position.abs() <= 1e36 and @slope.abs() <= 1e33 and @bend.abs() <= 1e31
}

pub spec fn Pose.is_still_at(self, position: F64) -> Bool {
  @position == position and @slope == 0.0 and @bend == 0.0
}

// A piece that crosses 0 degrees carries on past 360.
pub type Unwrapped = F64 where 0.0 <= it <= 720.0

// A place where two pieces meet. Both take their pose from it, so there's no jump between them.
pub data Knot { angle: Unwrapped, pose: Pose } where pose.is_bounded()

pub data Piece { start: Knot, end: Knot } where start.angle < end.angle

type Control = F64 where -1e37 <= it <= 1e37
type Fraction = F64 where 0.0 <= it <= 1.0

pub fn Piece.width(self) -> F64 {
  claim 0.0 < result <= 720.0

  @end.angle - @start.angle
}

pub spec fn Piece.covers(self, angle: F64) -> Bool { @start.angle <= angle < @end.angle }

pub fn Piece.position_controls(self) -> [Control; 4] {
  (start, end, third) = (@start.pose, @end.pose, @width() / 3.0)
  [
    start.position,
    start.position + third * start.slope,
    end.position - third * end.slope,
    end.position,
  ]
}

pub fn Piece.slope_controls(self) -> [Control; 3] {
  [@start.pose.slope, @start.pose.slope + @width() / 2.0 * @start.pose.bend, @end.pose.slope]
}

pub fn Piece.bend_controls(self) -> [Control; 2] { [@start.pose.bend, @end.pose.bend] }

// Returns an angle that's strictly inside the piece, near its middle. There's none if no float lies
// between its ends.
pub fn Piece.middle(self) -> F64? {
  claim if result is some(angle) { @start.angle < angle < @end.angle }
  claim if result is none {
    every angle: F64 { not @start.angle < angle < @end.angle }
  }

  half = (@start.angle + @end.angle) / 2.0
  if @start.angle < half < @end.angle { return half }

  // The halfway angle is inside if any is, but the prover can only see that of the next float.
  next = @start.angle.nextafter(@end.angle)
  if @start.angle < next < @end.angle { next } else { none }
}

// Returns true if the position plus the trim is sure to be in the range, at every angle of the
// piece.
pub fn Piece.stays_within(self, low: F64, high: F64, trim: Millimeters = 0.0) -> Bool {
  @position_controls().all(control => low <= control + trim <= high)
    or (@middle() is none
      and low <= @start.pose.position + trim <= high
      and low <= @end.pose.position + trim <= high)
}

// Returns true if the value is no lower than the lowest control, and no higher than the highest.
pub spec fn is_among(value: F64, controls: [Control]) -> Bool {
  controls.any(control => control <= value) and controls.any(control => value <= control)
}

pub fn Piece.pose_at(self, angle: F64) -> Pose {
  require @start.angle <= angle <= @end.angle

  claim is_among(result.position, @position_controls())
  claim is_among(result.slope, @slope_controls())
  claim is_among(result.bend, @bend_controls())
  claim if angle == @start.angle { identical(result, @start.pose) and result == @start.pose }
  claim if angle == @end.angle { identical(result, @end.pose) and result == @end.pose }
  claim every low: F64, high: F64, trim: Millimeters {
    if @stays_within(low, high, trim) { low <= result.position + trim <= high }
  } by {
    prove every control in @position_controls() {
      (if control <= result.position { control + trim <= result.position + trim })
        and (if result.position <= control { result.position + trim <= control + trim })
    } by {
      trim_keeps_order(control, result.position, trim)
    }
  }

  t = fraction(@start.angle, @end.angle, angle)
  Pose {
    position: cubic(@position_controls(), t),
    slope: quadratic(@slope_controls(), t),
    bend: linear(@bend_controls(), t),
  }
}

// Returns the knot that cuts the piece at an angle, or the piece's own knot at its end.
pub fn Piece.knot_at(self, angle: F64) -> Knot {
  require @start.angle < angle <= @end.angle
  proved require @can_be_cut()

  claim result.angle == angle and @has_on_it(result)

  proof controls_are_bounded(self)
  if angle == @end.angle { @end } else { Knot { angle, pose: @pose_at(angle) } }
}

// Returns true if the piece is far enough inside a knot's bounds that all of its poses are too.
pub spec fn Piece.can_be_cut(self) -> Bool {
  @start.pose.position.abs() <= 1e30
    and @end.pose.position.abs() <= 1e30
    and @start.pose.slope.abs() <= 1e25
    and @end.pose.slope.abs() <= 1e25
    and ((@end.angle - @start.angle) * @start.pose.bend).abs() <= 1e25
}

pub spec fn Piece.has_on_it(self, knot: Knot) -> Bool {
  identical(knot, @start)
    or identical(knot, @end)
    or (@start.angle < knot.angle < @end.angle and identical(knot.pose, @pose_at(knot.angle)))
}

fn fraction(start: Unwrapped, end: Unwrapped, angle: F64) -> F64 {
  require start < end, start <= angle <= end

  claim 0.0 <= result <= 1.0
  claim if angle == start { result == 0.0 }
  claim if angle == end { result == 1.0 }

  (angle - start) / (end - start)
}

fn cubic(controls: [Control; 4], t: Fraction) -> Control {
  [a, b, c, d] = controls
  quadratic([blend(a, b, t), blend(b, c, t), blend(c, d, t)], t)
}

fn quadratic(controls: [Control; 3], t: Fraction) -> Control {
  [a, b, c] = controls
  linear([blend(a, b, t), blend(b, c, t)], t)
}

fn linear(controls: [Control; 2], t: Fraction) -> Control { blend(controls[0], controls[1], t) }

// Returns the number that's the fraction `t` of the way from `a` to `b`. The clamp only undoes
// rounding, which could otherwise carry it just past one of them.
fn blend(a: Control, b: Control, t: Fraction) -> F64 {
  claim a <= result <= b or b <= result <= a

  if t == 0.0 { return a }
  if t == 1.0 { return b }
  (a + t * (b - a)).clamp(min(a, b), max(a, b))
}
