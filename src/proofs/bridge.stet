// Why a bridge's three pieces are cubics, despite rounding.
//
// The bridge is `w` degrees wide, its pieces are `a`, `b` and `c` wide, and its scale is `m`. `d`
// is the inner control, and `x` and `y` are the bends at the two knots. As in textbook.stet, most
// steps say that an error is nearly the sum of smaller ones.

part of bridge

type Span = F64 where narrowest_bridge <= it <= 720.0

spec fn are_quarters(a: F64, b: F64, c: F64, w: F64) -> Bool {
  0.24 * w <= a <= 0.26 * w and 0.48 * w <= b <= 0.52 * w and 0.24 * w <= c <= 0.26 * w
}

proof fn quarters_divide(from: F64, to: F64) {
  spec w = to - from

  require 0.0 <= from <= 720.0, 0.0 <= to <= 720.0, w >= narrowest_bridge

  spec (first, second) = (from + w / 4.0, to - w / 4.0)

  claim are_quarters(first - from, second - first, to - second, w)
  claim from < first < second < to and w <= 720.0
  claim first - from >= 1e-10 and second - first >= 1e-10 and to - second >= 1e-10
}

// What `is_cubic` asks of a piece's two poses.
spec fn are_cubic(from: Pose, to: Pose, width: F64, m: F64) -> Bool {
  is_no_larger(from, width, fitting_factor * m)
    and is_no_larger(to, width, fitting_factor * m)
    and leads_to(from, to, width, 1e-14 * (fitting_factor * m))
}

proof fn sides_meet(start: Side, end: Side, a: F64, b: F64, c: F64, w: Span, m: Steepness) {
  require are_quarters(a, b, c, w), is_moderate(start.pose, w, m), is_moderate(end.pose, w, m)
  require identical(start.outer, a), identical(start.middle, b)
  require identical(end.outer, -c), identical(end.middle, -b)
  require (end.pose.position - start.pose.position).abs() <= 2.5 * m * w

  spec d = inner_control(start, end, a + b + c)
  spec (first, second) = (start.inner_pose(d), end.inner_pose(d))

  claim first.is_bounded() and second.is_bounded()
  claim are_cubic(start.pose, first, a, m)
  claim are_cubic(first, second, b, m)
  claim are_cubic(second, end.pose, c, m)

  spec (p0, p3) = (start.pose.position, end.pose.position)
  widths_add(a, b, c, w)
  share_is_bounded(start, w, m)
  share_is_bounded(end, w, m)
  rest_is_bounded(p3 - p0, start.share(), end.share(), w, m)
  inner_makes_up(a + b + c, 3.0 * (p3 - p0) - start.share() + end.share(), w, m)
  side_leads_in(start, d, w, m)
  side_leads_in(end, d, w, m)

  first_piece(start.pose, a, first.bend, w, m)
  last_piece(end.pose, c, second.bend, w, m)

  spec (near_end, far_end) = (start.reach(d), end.reach(d))
  spec (whole, middle) = ((a + b + c) * d, b * (first.slope + second.slope + d))
  products_spread(a, b, c, first.slope, second.slope, d, m)
  rises_add(near_end, far_end, whole, middle, m)
  middle_piece(first, second, b, d, w, m)

  sizes_are_small(start.pose, a, w, m)
  sizes_are_small(first, a, w, m)
  sizes_are_small(first, b, w, m)
  sizes_are_small(second, b, w, m)
  sizes_are_small(second, c, w, m)
  sizes_are_small(end.pose, c, w, m)
}

spec fn are_widths(outer: F64, middle: F64, w: F64) -> Bool {
  outer.abs() <= w and middle.abs() <= w and 0.7 * w <= (outer + middle).abs() <= w
}

proof fn widths_add(a: F64, b: F64, c: F64, w: Span) {
  require are_quarters(a, b, c, w)

  claim are_widths(a, b, w) and are_widths(-c, -b, w) and 0.9 * w <= a + b + c <= 1.1 * w
  claim 0.0 <= a <= w and 0.0 <= b <= w and 0.0 <= c <= w
}

// How large the pose at one of the two knots can be.
spec fn is_inner(pose: Pose, w: F64, m: F64) -> Bool {
  pose.position.abs() <= 40_000.0 * m
    and pose.slope.abs() <= 150.0 * m
    and pose.bend.abs() <= 270.0 * m / w
}

proof fn sizes_are_small(pose: Pose, width: F64, w: Span, m: Steepness) {
  require 0.0 <= width <= w, is_moderate(pose, w, m) or is_inner(pose, w, m)

  claim is_no_larger(pose, width, fitting_factor * m) and pose.is_bounded()
}

proof fn share_is_bounded(side: Side, w: Span, m: Steepness) {
  require are_widths(side.outer, side.middle, w), is_moderate(side.pose, w, m)

  claim side.control().abs() <= 13.0 * m
  claim side.share().abs() <= 16.0 * m * w and side.share().abs() <= 12_000.0 * m

  control_is_bounded(side.pose.slope, side.outer, side.pose.bend, w, m)
  weighted_sum_is_bounded(
    side.outer,
    side.pose.slope,
    side.outer + side.middle,
    side.control(),
    w,
    m,
  )
}

proof fn control_is_bounded(slope: F64, a: F64, bend: F64, w: Span, m: Steepness) {
  require a.abs() <= w, slope.abs() <= 2.0 * m, bend.abs() <= 20.0 * m / w
  claim (slope + a * bend / 2.0).abs() <= 13.0 * m
}

proof fn weighted_sum_is_bounded(a: F64, slope: F64, b: F64, control: F64, w: Span, m: Steepness) {
  require a.abs() <= w, b.abs() <= w, slope.abs() <= 2.0 * m, control.abs() <= 13.0 * m

  claim (a * slope + b * control).abs() <= 16.0 * m * w
  claim (a * slope + b * control).abs() <= 12_000.0 * m
}

proof fn rest_is_bounded(rise: F64, start_share: F64, end_share: F64, w: Span, m: Steepness) {
  require rise.abs() <= 2.5 * m * w,
    start_share.abs() <= 16.0 * m * w,
    end_share.abs() <= 16.0 * m * w
  claim (3.0 * rise - start_share + end_share).abs() <= 40.0 * m * w
}

proof fn inner_makes_up(total: F64, rest: F64, w: Span, m: Steepness) {
  require 0.9 * w <= total <= 1.1 * w, rest.abs() <= 40.0 * m * w

  claim (rest / total).abs() <= 80.0 * m
  claim (total * (rest / total) - rest).abs() <= 2e-11 * m
}

// The terms of the equation that says how far one side gets, from its end to its knot.
spec data Reach { from: F64, to: F64, lead: F64, share: F64 }

spec fn Side.reach(self, d: F64) -> Reach {
  knot = @inner_pose(d)
  lead = @middle * knot.slope - @outer * d
  Reach { from: @pose.position, to: knot.position, lead, share: @share() }
}

spec fn Reach.wanted(self) -> F64 { 3.0 * @from + @share }
spec fn Reach.actual(self) -> F64 { 3.0 * @to + @lead }
spec fn Reach.miss(self) -> F64 { @actual() - @wanted() }

spec fn Reach.holds(self, m: F64) -> Bool {
  @from.abs() <= 400.0 * m
    and @to.abs() <= 40_000.0 * m
    and @lead.abs() <= 170_000.0 * m
    and @share.abs() <= 12_000.0 * m
    and @miss().abs() <= 1.1e-9 * m
}

// From either side, the middle piece starts toward the inner control.
proof fn side_leads_in(side: Side, d: F64, w: Span, m: Steepness) {
  spec (a, b) = (side.outer, side.middle)

  require are_widths(a, b, w), is_moderate(side.pose, w, m), d.abs() <= 80.0 * m

  spec knot = side.inner_pose(d)
  spec reach = side.reach(d)

  claim is_inner(knot, w, m)
  claim (knot.slope + b * knot.bend / 2.0 - d).abs() <= 1.1e-12 * m
  claim reach.holds(m)

  spec error = (a + b) * knot.bend - 2.0 * (d - side.control())
  share_is_bounded(side, w, m)
  bend_divides(a + b, d, side.control(), w, m)
  knot_is_bounded(side.pose, a, knot.bend, w, m)
  slope_error(a, b, side.pose.slope, side.pose.bend, d, knot.bend, w, m)
  reach_error(a, b, side.pose.position, side.pose.slope, side.pose.bend, d, knot.bend, w, m)
  side_errors_are_small(knot.slope + b * knot.bend / 2.0 - d, reach.miss(), a, error, m)
  lead_is_bounded(b, knot.slope, a, d, m)
}

proof fn bend_divides(total: F64, d: F64, control: F64, w: Span, m: Steepness) {
  require 0.7 * w <= total.abs() <= w, d.abs() <= 80.0 * m, control.abs() <= 13.0 * m

  spec change = 2.0 * (d - control)

  claim (change / total).abs() <= 270.0 * m / w
  claim (total * (change / total) - change).abs() <= 1e-13 * m

  prove change.abs() <= 187.0 * m
}

proof fn knot_is_bounded(pose: Pose, a: F64, x: F64, w: Span, m: Steepness) {
  require a.abs() <= w, is_moderate(pose, w, m), x.abs() <= 270.0 * m / w
  claim is_inner(pose_after(pose, a, x), w, m)
}

proof fn slope_error(a: F64, b: F64, s: F64, bend: F64, d: F64, x: F64, w: Span, m: Steepness) {
  require a.abs() <= w, b.abs() <= w, s.abs() <= 2.0 * m, d.abs() <= 80.0 * m
  require x.abs() <= 270.0 * m / w, bend.abs() <= 20.0 * m / w

  spec error = (a + b) * x - 2.0 * (d - (s + a * bend / 2.0))

  claim (s + a * (bend + x) / 2.0 + b * x / 2.0 - d - error / 2.0).abs() <= 1e-12 * m
}

proof fn reach_error(
  a: F64,
  b: F64,
  p: F64,
  s: F64,
  bend: F64,
  d: F64,
  x: F64,
  w: Span,
  m: Steepness,
) {
  require a.abs() <= w, b.abs() <= w, s.abs() <= 2.0 * m, d.abs() <= 80.0 * m, p.abs() <= 400.0 * m
  require x.abs() <= 270.0 * m / w, bend.abs() <= 20.0 * m / w

  spec control = s + a * bend / 2.0
  spec (position, slope) = (p + a * (s + a * (2.0 * bend + x) / 6.0), s + a * (bend + x) / 2.0)
  spec miss = 3.0 * position + (b * slope - a * d) - (3.0 * p + (a * s + (a + b) * control))

  claim (miss - a * ((a + b) * x - 2.0 * (d - control)) / 2.0).abs() <= 1e-9 * m
}

proof fn side_errors_are_small(slope_miss: F64, reach_miss: F64, a: F64, error: F64, m: Steepness) {
  require a.abs() <= 720.0, error.abs() <= 1e-13 * m
  require (slope_miss - error / 2.0).abs() <= 1e-12 * m
  require (reach_miss - a * error / 2.0).abs() <= 1e-9 * m

  claim slope_miss.abs() <= 1.1e-12 * m
  claim reach_miss.abs() <= 1.1e-9 * m

  prove (a * error / 2.0).abs() <= 4e-11 * m
}

proof fn lead_is_bounded(b: F64, slope: F64, a: F64, d: F64, m: Steepness) {
  require a.abs() <= 720.0, b.abs() <= 720.0, slope.abs() <= 150.0 * m, d.abs() <= 80.0 * m
  claim (b * slope - a * d).abs() <= 170_000.0 * m
}

// The outer pieces

proof fn first_piece(pose: Pose, a: F64, x: F64, w: Span, m: Steepness) {
  require 0.0 <= a <= w, is_moderate(pose, w, m), x.abs() <= 270.0 * m / w
  claim leads_to(pose, pose_after(pose, a, x), a, 1e-14 * (fitting_factor * m))
}

proof fn last_piece(pose: Pose, c: F64, y: F64, w: Span, m: Steepness) {
  require 0.0 <= c <= w, is_moderate(pose, w, m), y.abs() <= 270.0 * m / w

  claim leads_to(pose_after(pose, -c, y), pose, c, 1e-14 * (fitting_factor * m))

  step_is_undone(c, pose.position, pose.slope, pose.bend, y, w, m)
}

proof fn step_is_undone(c: F64, p: F64, s: F64, bend: F64, y: F64, w: Span, m: Steepness) {
  require 0.0 <= c <= w, p.abs() <= 400.0 * m, s.abs() <= 2.0 * m
  require bend.abs() <= 20.0 * m / w, y.abs() <= 270.0 * m / w

  spec (position, slope) = (p + -c * (s + -c * (2.0 * bend + y) / 6.0), s + -c * (bend + y) / 2.0)

  claim (s - slope - c * (y + bend) / 2.0).abs() <= 1e-14 * (fitting_factor * m)
  claim (p - position - c * (slope + c * (2.0 * y + bend) / 6.0)).abs()
    <= 360.0 * (1e-14 * (fitting_factor * m))
}

// The middle piece

proof fn products_spread(a: F64, b: F64, c: F64, s1: F64, s2: F64, d: F64, m: Steepness) {
  require 0.0 <= a <= 720.0, 0.0 <= b <= 720.0, 0.0 <= c <= 720.0
  require s1.abs() <= 150.0 * m, s2.abs() <= 150.0 * m, d.abs() <= 80.0 * m

  spec (whole, middle) = ((a + b + c) * d, b * (s1 + s2 + d))

  claim (middle - whole - ((b * s1 - a * d) - (-b * s2 - -c * d))).abs() <= 5e-10 * m
  claim whole.abs() <= 180_000.0 * m and middle.abs() <= 280_000.0 * m
}

// Both sides' equations and the inner control's add up to the middle piece's rise.
proof fn rises_add(start: Reach, end: Reach, whole: F64, middle: F64, m: Steepness) {
  spec rest = 3.0 * (end.from - start.from) - start.share + end.share
  spec (rise, lead) = (end.to - start.to, start.lead - end.lead)

  require start.holds(m), end.holds(m), whole.abs() <= 180_000.0 * m, middle.abs() <= 280_000.0 * m
  require (whole - rest).abs() <= 2e-11 * m, (middle - whole - lead).abs() <= 5e-10 * m

  claim (3.0 * rise - middle).abs() <= 5.3e-9 * m

  spec (actual, wanted) = (end.actual() - start.actual(), end.wanted() - start.wanted())
  wanted_regroups(start.from, start.share, end.from, end.share, m)
  actual_regroups(start.to, start.lead, end.to, end.lead, m)
  misses_add(start.actual(), start.wanted(), end.actual(), end.wanted(), m)
  sides_add(3.0 * rise - lead, actual, wanted, rest, m)
  rise_error(rise, lead, rest, whole, middle, m)
  rise_error_is_small(
    3.0 * rise - middle,
    3.0 * rise - lead - rest,
    whole - rest,
    middle - whole - lead,
    m,
  )
}

proof fn wanted_regroups(p: F64, s: F64, q: F64, t: F64, m: Steepness) {
  require p.abs() <= 400.0 * m,
    q.abs() <= 400.0 * m,
    s.abs() <= 12_000.0 * m,
    t.abs() <= 12_000.0 * m

  spec rest = 3.0 * (q - p) - s + t

  claim (3.0 * q + t - (3.0 * p + s) - rest).abs() <= 1e-10 * m and rest.abs() <= 27_000.0 * m
  claim (3.0 * p + s).abs() <= 14_000.0 * m and (3.0 * q + t).abs() <= 14_000.0 * m
}

proof fn actual_regroups(p: F64, s: F64, q: F64, t: F64, m: Steepness) {
  require p.abs() <= 40_000.0 * m,
    q.abs() <= 40_000.0 * m,
    s.abs() <= 170_000.0 * m,
    t.abs() <= 170_000.0 * m

  claim (3.0 * (q - p) - (s - t) - (3.0 * q + t - (3.0 * p + s))).abs() <= 7e-10 * m
  claim (q - p).abs() <= 81_000.0 * m and (s - t).abs() <= 350_000.0 * m
}

proof fn misses_add(a: F64, a0: F64, b: F64, b0: F64, m: Steepness) {
  require a0.abs() <= 14_000.0 * m, b0.abs() <= 14_000.0 * m
  require (a - a0).abs() <= 1.1e-9 * m, (b - b0).abs() <= 1.1e-9 * m

  claim (b - a - (b0 - a0)).abs() <= 2.4e-9 * m

  prove a.abs() <= 15_000.0 * m and b.abs() <= 15_000.0 * m
}

proof fn sides_add(sides: F64, actual: F64, wanted: F64, rest: F64, m: Steepness) {
  require rest.abs() <= 27_000.0 * m, (wanted - rest).abs() <= 1e-10 * m
  require (actual - wanted).abs() <= 2.4e-9 * m, (sides - actual).abs() <= 7e-10 * m

  claim (sides - rest).abs() <= 3.7e-9 * m

  prove wanted.abs() <= 28_000.0 * m
  prove actual.abs() <= 29_000.0 * m
  prove sides.abs() <= 30_000.0 * m
}

proof fn rise_error(rise: F64, lead: F64, rest: F64, whole: F64, middle: F64, m: Steepness) {
  require rise.abs() <= 81_000.0 * m, lead.abs() <= 350_000.0 * m, rest.abs() <= 27_000.0 * m
  require whole.abs() <= 180_000.0 * m, middle.abs() <= 280_000.0 * m

  spec parts = 3.0 * rise - lead - rest - (whole - rest) - (middle - whole - lead)

  claim (3.0 * rise - middle - parts).abs() <= 1e-9 * m
}

proof fn rise_error_is_small(error: F64, sides: F64, rest: F64, spread: F64, m: Steepness) {
  require sides.abs() <= 3.7e-9 * m, rest.abs() <= 2e-11 * m, spread.abs() <= 5e-10 * m
  require (error - (sides - rest - spread)).abs() <= 1e-9 * m

  claim error.abs() <= 5.3e-9 * m
}

proof fn middle_piece(from: Pose, to: Pose, b: F64, d: F64, w: Span, m: Steepness) {
  spec from_miss = from.slope + b * from.bend / 2.0 - d
  spec to_miss = to.slope + -b * to.bend / 2.0 - d
  spec rise_miss = 3.0 * (to.position - from.position) - b * (from.slope + to.slope + d)

  require 0.0 <= b <= w, d.abs() <= 80.0 * m, is_inner(from, w, m), is_inner(to, w, m)
  require from_miss.abs() <= 1.1e-12 * m,
    to_miss.abs() <= 1.1e-12 * m,
    rise_miss.abs() <= 5.3e-9 * m

  claim leads_to(from, to, b, 1e-14 * (fitting_factor * m))

  middle_errors(to.position - from.position, from.slope, to.slope, from.bend, to.bend, b, d, w, m)
  middle_slope_error_is_small(
    to.slope - from.slope - b * (from.bend + to.bend) / 2.0,
    from_miss,
    to_miss,
    m,
  )
  middle_position_error_is_small(
    to.position - from.position - b * (from.slope + b * (2.0 * from.bend + to.bend) / 6.0),
    rise_miss,
    b,
    from_miss,
    to_miss,
    m,
  )
}

proof fn middle_errors(
  rise: F64,
  s1: F64,
  s2: F64,
  x: F64,
  y: F64,
  b: F64,
  d: F64,
  w: Span,
  m: Steepness,
) {
  require 0.0 <= b <= w, d.abs() <= 80.0 * m, s1.abs() <= 150.0 * m, s2.abs() <= 150.0 * m
  require rise.abs() <= 81_000.0 * m, x.abs() <= 270.0 * m / w, y.abs() <= 270.0 * m / w

  spec (from_miss, to_miss) = (s1 + b * x / 2.0 - d, s2 + -b * y / 2.0 - d)
  spec parts = 3.0 * rise - b * (s1 + s2 + d) - b * (2.0 * from_miss - to_miss)

  claim (s2 - s1 - b * (x + y) / 2.0 - (to_miss - from_miss)).abs() <= 1e-12 * m
  claim (rise - b * (s1 + b * (2.0 * x + y) / 6.0) - parts / 3.0).abs() <= 1e-9 * m
}

proof fn middle_slope_error_is_small(error: F64, from_miss: F64, to_miss: F64, m: Steepness) {
  require from_miss.abs() <= 1.1e-12 * m, to_miss.abs() <= 1.1e-12 * m
  require (error - (to_miss - from_miss)).abs() <= 1e-12 * m

  claim error.abs() <= 1e-14 * (fitting_factor * m)
}

proof fn middle_position_error_is_small(
  error: F64,
  rise_miss: F64,
  b: F64,
  from_miss: F64,
  to_miss: F64,
  m: Steepness,
) {
  spec slip = b * (2.0 * from_miss - to_miss)

  require 0.0 <= b <= 720.0, from_miss.abs() <= 1.1e-12 * m, to_miss.abs() <= 1.1e-12 * m
  require rise_miss.abs() <= 5.3e-9 * m, (error - (rise_miss - slip) / 3.0).abs() <= 1e-9 * m

  claim error.abs() <= 360.0 * (1e-14 * (fitting_factor * m))

  prove slip.abs() <= 2.4e-9 * m
}
