// Why a piece's position, slope and bend are those of one cubic, at every angle.

part of piece

// The cubic that starts with a piece's first pose, and ends with its last bend.
spec fn Piece.as_cubic(self) -> Cubic {
  w = @end.angle - @start.angle
  Cubic {
    w,
    p: @start.pose.position,
    s: @start.pose.slope,
    u: w * @start.pose.bend,
    v: w * @end.pose.bend,
  }
}

spec fn Piece.fraction_at(self, angle: F64) -> F64 {
  (angle - @start.angle) / (@end.angle - @start.angle)
}

// If a piece's ends are those of a cubic, so are its poses at any two angles. So all the way along
// it, the slope is the position's rate of change, and the bend is the slope's.
pub proof fn poses_lead_on(piece: Piece, from: F64, to: F64, size: Extent) {
  require is_cubic(piece, size), piece.end.angle - piece.start.angle >= 1e-10
  require piece.start.angle <= from <= to <= piece.end.angle

  spec (first, second) = (piece.pose_at(from), piece.pose_at(to))

  claim leads_to(first, second, to - from, 1e-14 * (cutting_factor * size))
  claim is_no_larger(first, to - from, cutting_factor * size)
    and is_no_larger(second, to - from, cutting_factor * size)

  spec (start, end) =
    (place_of(first, piece.fraction_at(from)), place_of(second, piece.fraction_at(to)))
  pose_is_on_cubic(piece, from, size)
  pose_is_on_cubic(piece, to, size)
  span.fractions_span(piece.start.angle, from, to, piece.end.angle)
  span.slopes_follow(piece.as_cubic(), start, end, to - from, size)
  span.positions_follow(piece.as_cubic(), start, end, to - from, size)
  is_well_within(first.position, first.slope, size)
  is_well_within(second.position, second.slope, size)
}

spec fn place_of(pose: Pose, t: F64) -> Place {
  Place { t, position: pose.position, slope: pose.slope, bend: pose.bend }
}

proof fn is_well_within(position: F64, slope: F64, m: Extent) {
  require position.abs() <= 720.0 * m, slope.abs() <= 2.0 * m
  claim position.abs() <= 360.0 * (cutting_factor * m) and slope.abs() <= cutting_factor * m
}

// So a part that's cut from it is a cubic too.
pub proof fn part_is_cubic(piece: Piece, cut: Piece, size: Extent) {
  require is_cubic(piece, size), piece.end.angle - piece.start.angle >= 1e-10
  require piece.has_on_it(cut.start), piece.has_on_it(cut.end)

  claim is_cubic(cut, cutting_factor * size)

  poses_lead_on(piece, cut.start.angle, cut.end.angle, size)
}

proof fn pose_is_on_cubic(piece: Piece, angle: F64, m: Extent) {
  spec c = piece.as_cubic()

  require is_cubic(piece, m), c.w >= 1e-10, piece.start.angle <= angle <= piece.end.angle

  spec t = piece.fraction_at(angle)
  spec pose = piece.pose_at(angle)

  claim c.is_within(m) and 0.0 <= t <= 1.0
  claim c.has_risen(c.rise(t), pose.position, 2.5e-13, m)
  claim c.has_slope(t, pose.slope, m)
  claim c.has_bend(t, pose.bend, m)

  spec x = piece.start.pose.bend
  spec y = piece.end.pose.bend
  spec end = piece.end.pose
  prove identical(t, fraction(piece.start.angle, piece.end.angle, angle))
  textbook.unweighted(c.w, x, m)
  textbook.unweighted(c.w, y, m)

  blend_is_mix(x, y, t, 1.01 * m / c.w)
  textbook.bend_is_right(c, x, y, t, blend(x, y, t), m)

  textbook.middle_slope_control(c.w, c.s, x, m)
  textbook.last_slope_control(c.w, c.s, x, y, end.slope, m)
  slope_is_right(c, piece.slope_controls(), t, m)

  textbook.first_position_controls(c, m)
  textbook.last_position_controls(c, x, y, end.position, end.slope, m)
  position_is_right(c, piece.position_controls(), t, m)
}

proof fn blend_is_mix(a: Control, b: Control, t: Fraction, m: F64) {
  require 1e-30 <= m <= 1e36, a.abs() <= m, b.abs() <= m

  claim blend(a, b, t).abs() <= m
  claim near(blend(a, b, t), mix(a, b, t), 2e-15 * m)

  rounding.mix_is_nearly_between(a, b, t, m)
}

proof fn slope_is_right(c: Cubic, controls: [Control; 3], t: Fraction, m: Extent) {
  spec (a, b, d) = (controls[0], controls[1], controls[2])
  spec (b0, d0, size) = (c.s + c.u / 2.0, c.s + (c.u + c.v) / 2.0, 2.0 * m)

  require c.is_within(m), a.abs() <= size, b.abs() <= size, d.abs() <= size
  require near(a, c.s, 2e-14 * size), near(b, b0, 2e-14 * size), near(d, d0, 2e-14 * size)

  claim c.has_slope(t, quadratic(controls, t), m)

  blend_stays_near(a, b, c.s, b0, t, 2e-14, 4e-14, size)
  blend_stays_near(b, d, b0, d0, t, 2e-14, 4e-14, size)
  blend_stays_near(
    blend(a, b, t),
    blend(b, d, t),
    mix(c.s, b0, t),
    mix(b0, d0, t),
    t,
    4e-14,
    6e-14,
    size,
  )
  textbook.slope_is_mixed(c, t, m)
  rounding.chain(
    quadratic(controls, t),
    mix_of_three(c.s, b0, d0, t),
    c.slope(t),
    6e-14,
    1e-14,
    1e-13,
    size,
  )
}

// `x` and `y` are what `a` and `b` would be without rounding.
proof fn blend_stays_near(
  a: Control,
  b: Control,
  x: F64,
  y: F64,
  t: Fraction,
  k: F64,
  total: F64,
  m: Bound,
) {
  require 1e-16 <= k <= 1e-7, 1.02 * k + 1.5e-14 <= total <= 1e-6
  require a.abs() <= m, b.abs() <= m, near(a, x, k * m), near(b, y, k * m)

  claim blend(a, b, t).abs() <= m and near(blend(a, b, t), mix(x, y, t), total * m)

  blend_is_mix(a, b, t, m)
  rounding.mixes(blend(a, b, t), a, b, x, y, t, k, total, m)
}

// Each of the three rounds of blending adds a little error, and lets the bound on a rise grow.
spec data Round { error: F64, mixed_error: F64, next_error: F64, rise: F64, next_rise: F64 }

proof fn blends_positions(
  c: Cubic,
  a: Control,
  b: Control,
  g: F64,
  h: F64,
  t: Fraction,
  round: Round,
  m: Extent,
) {
  require 1e-16 <= round.error <= 1e-7, 1.02 * round.error + 1.5e-14 <= round.mixed_error <= 1e-6
  require 1e-16 <= round.mixed_error,
    1.01 * (round.mixed_error + 1e-14) + 4e-15 <= round.next_error <= 1e-6
  require 1.0 <= round.rise <= 1.9, 1.002 * round.rise <= round.next_rise <= 2.0
  require c.is_within(m), g.abs() <= round.rise * m, h.abs() <= round.rise * m
  require c.has_risen(g, a, round.error, m), c.has_risen(h, b, round.error, m)

  claim c.has_risen(mix(g, h, t), blend(a, b, t), round.next_error, m)
  claim mix(g, h, t).abs() <= round.next_rise * m

  spec (x, y) = (c.p + c.w * g, c.p + c.w * h)
  rounding.mix_is_bounded(g, h, t, round.rise, round.next_rise, m)
  blend_stays_near(a, b, x, y, t, round.error, round.mixed_error, 720.0 * m)
  textbook.rises_mix(c, g, h, t, m)
  rounding.chain(
    blend(a, b, t),
    mix(x, y, t),
    c.p + c.w * mix(g, h, t),
    round.mixed_error,
    1e-14,
    round.next_error,
    720.0 * m,
  )
}

proof fn position_is_right(c: Cubic, controls: [Control; 4], t: Fraction, m: Extent) {
  spec (p0, p1, p2, p3) = (controls[0], controls[1], controls[2], controls[3])
  spec rises = c.control_rises()
  spec (g1, g2, g3) = (rises.0, rises.1, rises.2)

  require c.is_within(m), c.has_risen(0.0, p0, 4e-14, m), c.has_risen(g1, p1, 4e-14, m)
  require c.has_risen(g2, p2, 4e-14, m), c.has_risen(g3, p3, 4e-14, m)

  claim c.has_risen(c.rise(t), cubic(controls, t), 2.5e-13, m)

  spec first = Round {
    error: 4e-14,
    mixed_error: 5.6e-14,
    next_error: 7.1e-14,
    rise: 1.6,
    next_rise: 1.7,
  }

  textbook.control_rises_are_bounded(c, m)
  blends_positions(c, p0, p1, 0.0, g1, t, first, m)
  blends_positions(c, p1, p2, g1, g2, t, first, m)
  blends_positions(c, p2, p3, g2, g3, t, first, m)

  spec second = Round {
    error: 7.1e-14,
    mixed_error: 8.8e-14,
    next_error: 1.1e-13,
    rise: 1.7,
    next_rise: 1.8,
  }

  spec (q0, q1, q2) = (blend(p0, p1, t), blend(p1, p2, t), blend(p2, p3, t))
  spec (h0, h1, h2) = (mix(0.0, g1, t), mix(g1, g2, t), mix(g2, g3, t))
  blends_positions(c, q0, q1, h0, h1, t, second, m)
  blends_positions(c, q1, q2, h1, h2, t, second, m)

  spec third = Round {
    error: 1.1e-13,
    mixed_error: 1.3e-13,
    next_error: 1.5e-13,
    rise: 1.8,
    next_rise: 2.0,
  }

  blends_positions(
    c,
    blend(q0, q1, t),
    blend(q1, q2, t),
    mix(h0, h1, t),
    mix(h1, h2, t),
    t,
    third,
    m,
  )
  textbook.position_is_right(c, t, cubic(controls, t), m)
}

proof fn controls_are_bounded(piece: Piece) {
  require piece.can_be_cut()

  claim piece.position_controls().all(control => control.abs() <= 1e36)
  claim piece.slope_controls().all(control => control.abs() <= 1e33)
  claim piece.bend_controls().all(control => control.abs() <= 1e31)
}
