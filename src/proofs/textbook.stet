// The algebra of one cubic, with its rounding errors. These lemmas are about plain numbers.
//
// The prover manages one formula at a time. So most steps have a lemma which says that an error is
// nearly the sum of smaller ones, and rounding.stet then adds those up.

import ./rounding { Fraction, Width, mix, mix_is_bounded, near, sum_is_small, widened }

// A slope that a piece's numbers are measured against. Its positions are measured against 720 times
// as much.
pub type Extent = F64 where 1e-27 <= it <= 1e25

// The textbook cubic, which is `w` degrees wide and starts at the position `p` with the slope `s`.
// `u` and `v` are `w` times the bends at its ends, and `t` is a fraction of the way along it.
pub spec data Cubic { w: F64, p: F64, s: F64, u: F64, v: F64 }

pub spec fn Cubic.is_within(self, m: F64) -> Bool {
  1e-10 <= @w <= 720.0
    and @p.abs() <= 360.0 * m
    and @s.abs() <= m
    and @u.abs() <= m
    and @v.abs() <= m
}

pub spec fn Cubic.rise(self, t: F64) -> F64 { t * (@s + t * (@u / 2.0 + t * (@v - @u) / 6.0)) }
pub spec fn Cubic.slope(self, t: F64) -> F64 { @s + t * (@u + t * (@v - @u) / 2.0) }

// Returns true if a number that the code worked out is the position `p + w * rise`, to within `k`.
pub spec fn Cubic.has_risen(self, rise: F64, position: F64, k: F64, m: F64) -> Bool {
  position.abs() <= 720.0 * m and near(position, @p + @w * rise, k * (720.0 * m))
}

pub spec fn Cubic.has_slope(self, t: F64, slope: F64, m: F64) -> Bool {
  slope.abs() <= 2.0 * m and near(slope, @slope(t), 1e-13 * (2.0 * m))
}

pub spec fn Cubic.has_bend(self, t: F64, bend: F64, m: F64) -> Bool {
  bend.abs() <= 1.01 * m / @w and near(@w * bend, mix(@u, @v, t), 2e-14 * m)
}

// The rises of the cubic's last three control values. The first has none.
pub spec fn Cubic.control_rises(self) -> (F64, F64, F64) {
  (@s / 3.0, 2.0 * @s / 3.0 + @u / 6.0, @s + (2.0 * @u + @v) / 6.0)
}

pub spec fn mix_of_three(a: F64, b: F64, c: F64, t: F64) -> F64 {
  mix(mix(a, b, t), mix(b, c, t), t)
}

pub proof fn unweighted(w: Width, x: F64, m: Extent) {
  require x.abs() <= 1e36, (w * x).abs() <= m
  claim x.abs() <= 1.01 * m / w
}

// The bend

pub proof fn bend_is_right(c: Cubic, x: F64, y: F64, t: Fraction, bend: F64, m: Extent) {
  spec bound = 1.01 * m / c.w

  require c.is_within(m), identical(c.u, c.w * x), identical(c.v, c.w * y)
  require x.abs() <= bound, y.abs() <= bound, bend.abs() <= bound
  require near(bend, mix(x, y, t), 2e-15 * bound)

  claim c.has_bend(t, bend, m)

  bend_error(c.w, bend, x, y, t, m)
  bend_error_is_small(c.w, bend - mix(x, y, t), m)
  sum_is_small(
    c.w * bend - mix(c.u, c.v, t),
    c.w * (bend - mix(x, y, t)),
    0.0,
    3e-15,
    1e-16,
    1e-14,
    2e-14,
    m,
  )
}

proof fn bend_error(w: Width, bend: F64, x: F64, y: F64, t: Fraction, m: Extent) {
  require bend.abs() <= 1.01 * m / w, x.abs() <= 1.01 * m / w, y.abs() <= 1.01 * m / w
  claim near(w * bend - mix(w * x, w * y, t), w * (bend - mix(x, y, t)) + 0.0, 1e-14 * m)
}

proof fn bend_error_is_small(w: Width, error: F64, m: Extent) {
  require error.abs() <= 2e-15 * (1.01 * m / w)
  claim (w * error).abs() <= 3e-15 * m
}

// The slope

pub proof fn middle_slope_control(w: Width, s: F64, x: F64, m: Extent) {
  require s.abs() <= m, x.abs() <= 1.01 * m / w

  claim (s + w / 2.0 * x).abs() <= 2.0 * m
  claim near(s + w / 2.0 * x, s + w * x / 2.0, 2e-14 * (2.0 * m))
  claim near(s, s, 2e-14 * (2.0 * m))
}

pub proof fn last_slope_control(w: Width, s: F64, x: F64, y: F64, end: F64, m: Extent) {
  spec miss = end - s - w * (x + y) / 2.0

  require s.abs() <= m, end.abs() <= m, x.abs() <= 1.01 * m / w, y.abs() <= 1.01 * m / w
  require miss.abs() <= 1e-14 * m

  claim near(end, s + (w * x + w * y) / 2.0, 1.5e-14 * m)
  claim near(end, s + (w * x + w * y) / 2.0, 2e-14 * (2.0 * m))

  last_slope_error(w, s, x, y, end, m)
  sum_is_small(end - (s + (w * x + w * y) / 2.0), miss, 0.0, 1e-14, 1e-16, 4e-15, 1.5e-14, m)
}

proof fn last_slope_error(w: Width, s: F64, x: F64, y: F64, end: F64, m: Extent) {
  require s.abs() <= m, end.abs() <= m, x.abs() <= 1.01 * m / w, y.abs() <= 1.01 * m / w
  claim near(end - (s + (w * x + w * y) / 2.0), end - s - w * (x + y) / 2.0 + 0.0, 4e-15 * m)
}

pub proof fn slope_is_mixed(c: Cubic, t: Fraction, m: Extent) {
  require c.is_within(m)
  claim near(
    mix_of_three(c.s, c.s + c.u / 2.0, c.s + (c.u + c.v) / 2.0, t),
    c.slope(t),
    1e-14 * (2.0 * m),
  )
}

// The position

pub proof fn first_position_controls(c: Cubic, m: Extent) {
  require c.is_within(m)

  claim c.has_risen(0.0, c.p, 4e-14, m)
  claim c.has_risen(c.s / 3.0, c.p + c.w / 3.0 * c.s, 4e-14, m)
}

pub proof fn last_position_controls(c: Cubic, x: F64, y: F64, end: F64, slope: F64, m: Extent) {
  spec miss = end - c.p - c.w * (c.s + c.w * (2.0 * x + y) / 6.0)
  spec slope_miss = slope - (c.s + (c.u + c.v) / 2.0)
  spec rises = c.control_rises()

  require c.is_within(m), identical(c.u, c.w * x), identical(c.v, c.w * y)
  require end.abs() <= 360.0 * m,
    slope.abs() <= m,
    x.abs() <= 1.01 * m / c.w,
    y.abs() <= 1.01 * m / c.w
  require miss.abs() <= 360.0 * (1e-14 * m), slope_miss.abs() <= 1.5e-14 * m

  claim c.has_risen(rises.1, end - c.w / 3.0 * slope, 4e-14, m)
  claim c.has_risen(rises.2, end, 4e-14, m)

  spec end_miss = end - (c.p + c.w * rises.2)
  last_position_error(c.w, c.p, c.s, x, y, end, m)
  sum_is_small(end_miss, miss, 0.0, 0.51e-14, 1e-16, 1e-14, 1.6e-14, 720.0 * m)
  third_position_error(c, end, slope, m)
  third_is_bounded(c.w, end, slope, slope_miss, m)
  sum_is_small(
    end - c.w / 3.0 * slope - (c.p + c.w * rises.1),
    end_miss,
    -c.w / 3.0 * slope_miss,
    1.6e-14,
    1e-14,
    1e-14,
    4e-14,
    720.0 * m,
  )
}

proof fn third_is_bounded(w: Width, end: F64, slope: F64, miss: F64, m: Extent) {
  require end.abs() <= 360.0 * m, slope.abs() <= m, miss.abs() <= 1.5e-14 * m

  claim (end - w / 3.0 * slope).abs() <= 720.0 * m
  claim (-w / 3.0 * miss).abs() <= 1e-14 * (720.0 * m)
}

proof fn last_position_error(w: Width, p: F64, s: F64, x: F64, y: F64, end: F64, m: Extent) {
  require p.abs() <= 360.0 * m, end.abs() <= 360.0 * m
  require s.abs() <= m, x.abs() <= 1.01 * m / w, y.abs() <= 1.01 * m / w

  spec miss = end - p - w * (s + w * (2.0 * x + y) / 6.0)

  claim near(end - (p + w * (s + (2.0 * (w * x) + w * y) / 6.0)), miss + 0.0, 1e-14 * (720.0 * m))
}

proof fn third_position_error(c: Cubic, end: F64, slope: F64, m: Extent) {
  require c.is_within(m), end.abs() <= 360.0 * m, slope.abs() <= m

  spec rises = c.control_rises()
  spec error = end - c.w / 3.0 * slope - (c.p + c.w * rises.1)
  spec slope_miss = slope - (c.s + (c.u + c.v) / 2.0)

  claim near(error, end - (c.p + c.w * rises.2) + -c.w / 3.0 * slope_miss, 1e-14 * (720.0 * m))
}

pub proof fn rises_mix(c: Cubic, g: F64, h: F64, t: Fraction, m: Extent) {
  require c.is_within(m), g.abs() <= 2.0 * m, h.abs() <= 2.0 * m
  claim near(mix(c.p + c.w * g, c.p + c.w * h, t), c.p + c.w * mix(g, h, t), 1e-14 * (720.0 * m))
}

pub proof fn control_rises_are_bounded(c: Cubic, m: Extent) {
  require c.is_within(m)

  spec rises = c.control_rises()

  claim rises.0.abs() <= 1.6 * m and rises.1.abs() <= 1.6 * m and rises.2.abs() <= 1.6 * m
}

pub spec fn Cubic.mixed_rise(self, t: F64) -> F64 {
  (a, b, c) = @control_rises()
  mix(mix_of_three(0.0, a, b, t), mix_of_three(a, b, c, t), t)
}

pub proof fn position_is_right(c: Cubic, t: Fraction, position: F64, m: Extent) {
  spec mixed = c.mixed_rise(t)

  require c.is_within(m), mixed.abs() <= 2.0 * m, c.has_risen(mixed, position, 1.5e-13, m)

  claim c.has_risen(c.rise(t), position, 2.5e-13, m)

  rise_is_mixed(c, t, m)
  is_bounded(c, t, m)
  widened(c.w, mixed - c.rise(t), 5e-14, 6e-14, m)
  position_error(c, position, mixed, c.rise(t), m)
  sum_is_small(
    position - (c.p + c.w * c.rise(t)),
    position - (c.p + c.w * mixed),
    c.w * (mixed - c.rise(t)),
    1.5e-13,
    6e-14,
    2e-14,
    2.5e-13,
    720.0 * m,
  )
}

proof fn rise_is_mixed(c: Cubic, t: Fraction, m: Extent) {
  require c.is_within(m)
  claim near(c.mixed_rise(t), c.rise(t), 5e-14 * m)
}

pub proof fn is_bounded(c: Cubic, t: Fraction, m: Extent) {
  require c.is_within(m)

  claim c.rise(t).abs() <= 2.0 * m
  claim c.slope(t).abs() <= 3.1 * m
  claim mix(c.u, c.v, t).abs() <= 1.1 * m

  mix_is_bounded(c.u, c.v, t, 1.01, 1.1, m)
}

proof fn position_error(c: Cubic, position: F64, g: F64, h: F64, m: Extent) {
  require c.is_within(m), position.abs() <= 720.0 * m, g.abs() <= 2.0 * m, h.abs() <= 2.0 * m
  claim near(
    position - (c.p + c.w * h),
    position - (c.p + c.w * g) + c.w * (g - h),
    2e-14 * (720.0 * m),
  )
}
