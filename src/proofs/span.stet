// Why one place on a cubic leads to another, despite rounding. These lemmas are about plain
// numbers.
//
// The places are `d` degrees apart, which is the fraction `h` of the cubic's width `w`. `x` and `y`
// are their bends, and `a` and `b` are what `w` times those would be without rounding.

import ../smooth { cutting_factor }
import ./textbook { Cubic, Extent, is_bounded }
import ./rounding { Fraction, Width, mix, near, sum_is_small, widened }

// Returns true if `d` degrees is the fraction `h` of `w`.
pub spec fn spans(d: F64, h: F64, w: F64) -> Bool {
  0.0 <= d <= w and h.abs() <= 1.0 and near(d, h * w, 3e-15 * w)
}

pub proof fn fractions_span(start: F64, from: F64, to: F64, end: F64) {
  spec w = end - start

  require 0.0 <= start <= from <= to <= end <= 720.0, w >= 1e-10

  claim spans(to - from, (to - start) / w - (from - start) / w, w)

  offsets_divide(to - from, from - start, to - start, w)
}

proof fn offsets_divide(d: F64, from: F64, to: F64, w: Width) {
  require 0.0 <= from <= w, 0.0 <= to <= w, 0.0 <= d <= w, near(d, to - from, 1e-15 * w)

  claim near(d, (to / w - from / w) * w, 3e-15 * w)
  claim (to / w - from / w).abs() <= 1.0

  prove 0.0 <= to / w <= 1.0 and 0.0 <= from / w <= 1.0
}

spec fn are_bounded(d: F64, h: F64, w: F64, x: F64, y: F64, a: F64, b: F64, m: F64) -> Bool {
  0.0 <= d <= w
    and h.abs() <= 1.0
    and x.abs() <= 1.01 * m / w
    and y.abs() <= 1.01 * m / w
    and a.abs() <= 1.1 * m
    and b.abs() <= 1.1 * m
}

proof fn bends_span(d: F64, h: F64, w: Width, x: F64, y: F64, a: F64, b: F64, m: Extent) {
  require spans(d, h, w), are_bounded(d, h, w, x, y, a, b, m)
  require near(w * x, a, 2e-14 * m), near(w * y, b, 2e-14 * m)

  claim near(d * (x + y), h * (a + b), 1.2e-13 * m)
  claim near(d * (2.0 * x + y), h * (2.0 * a + b), 1.2e-13 * m)

  spec slip = d - h * w
  spec ex = w * x - a
  spec ey = w * y - b
  errors_are_small(slip, h, w, x, y, ex, ey, m)
  plain_error(d, h, w, x, y, a, b, m)
  sum_is_small(
    d * (x + y) - h * (a + b),
    slip * (x + y),
    h * (ex + ey),
    1e-14,
    7e-14,
    3e-14,
    1.2e-13,
    m,
  )
  weighted_error(d, h, w, x, y, a, b, m)
  sum_is_small(
    d * (2.0 * x + y) - h * (2.0 * a + b),
    slip * (2.0 * x + y),
    h * (2.0 * ex + ey),
    1e-14,
    7e-14,
    3e-14,
    1.2e-13,
    m,
  )
}

proof fn errors_are_small(
  slip: F64,
  h: F64,
  w: Width,
  x: F64,
  y: F64,
  ex: F64,
  ey: F64,
  m: Extent,
) {
  require slip.abs() <= 3e-15 * w, h.abs() <= 1.0, x.abs() <= 1.01 * m / w, y.abs() <= 1.01 * m / w
  require ex.abs() <= 2e-14 * m, ey.abs() <= 2e-14 * m

  claim (slip * (x + y)).abs() <= 1e-14 * m and (slip * (2.0 * x + y)).abs() <= 1e-14 * m
  claim (h * (ex + ey)).abs() <= 7e-14 * m and (h * (2.0 * ex + ey)).abs() <= 7e-14 * m
}

proof fn plain_error(d: F64, h: F64, w: Width, x: F64, y: F64, a: F64, b: F64, m: Extent) {
  require are_bounded(d, h, w, x, y, a, b, m)

  spec parts = (d - h * w) * (x + y) + h * ((w * x - a) + (w * y - b))

  claim near(d * (x + y) - h * (a + b), parts, 3e-14 * m)
}

proof fn weighted_error(d: F64, h: F64, w: Width, x: F64, y: F64, a: F64, b: F64, m: Extent) {
  require are_bounded(d, h, w, x, y, a, b, m)

  spec parts = (d - h * w) * (2.0 * x + y) + h * (2.0 * (w * x - a) + (w * y - b))

  claim near(d * (2.0 * x + y) - h * (2.0 * a + b), parts, 3e-14 * m)
}

proof fn changes_are_bounded(d: F64, h: F64, w: Width, x: F64, y: F64, a: F64, b: F64, m: Extent) {
  require are_bounded(d, h, w, x, y, a, b, m)

  claim (d * (x + y)).abs() <= 4.0 * m and (d * (2.0 * x + y)).abs() <= 4.0 * m
  claim (h * (a + b)).abs() <= 4.0 * m and (h * (2.0 * a + b)).abs() <= 4.0 * m
  claim (d * x).abs() <= cutting_factor * m and (d * y).abs() <= cutting_factor * m
}

// A place that the code worked out, at the fraction `t` of the way along a cubic.
pub spec data Place { t: F64, position: F64, slope: F64, bend: F64 }

pub spec fn Place.is_on(self, c: Cubic, m: F64) -> Bool {
  0.0 <= @t <= 1.0
    and c.has_risen(c.rise(@t), @position, 2.5e-13, m)
    and c.has_slope(@t, @slope, m)
    and c.has_bend(@t, @bend, m)
}

pub proof fn slopes_follow(c: Cubic, from: Place, to: Place, d: F64, m: Extent) {
  spec h = to.t - from.t

  require c.is_within(m), from.is_on(c, m), to.is_on(c, m), spans(d, h, c.w)

  claim (to.slope - from.slope - d * (from.bend + to.bend) / 2.0).abs()
    <= 1e-14 * (cutting_factor * m)
  claim (d * from.bend).abs() <= cutting_factor * m and (d * to.bend).abs() <= cutting_factor * m

  spec a = mix(c.u, c.v, from.t)
  spec b = mix(c.u, c.v, to.t)
  is_bounded(c, from.t, m)
  is_bounded(c, to.t, m)
  bends_span(d, h, c.w, from.bend, to.bend, a, b, m)
  changes_are_bounded(d, h, c.w, from.bend, to.bend, a, b, m)
  exact_slopes_follow(c, from.t, to.t, m)
  slope_errors_add(
    from.slope,
    c.slope(from.t),
    to.slope,
    c.slope(to.t),
    d * (from.bend + to.bend),
    h * (a + b),
    m,
  )
}

proof fn exact_slopes_follow(c: Cubic, from: Fraction, to: Fraction, m: Extent) {
  require c.is_within(m)

  spec change = (to - from) * (mix(c.u, c.v, from) + mix(c.u, c.v, to))

  claim near(c.slope(to) - c.slope(from), change / 2.0, 2e-14 * m)
}

// Each number that the code worked out comes with the exact one.
proof fn slope_errors_add(a: F64, a0: F64, b: F64, b0: F64, d: F64, d0: F64, m: Extent) {
  require a.abs() <= 2.0 * m, b.abs() <= 2.0 * m, a0.abs() <= 3.1 * m, b0.abs() <= 3.1 * m
  require d.abs() <= 4.0 * m, d0.abs() <= 4.0 * m
  require near(a, a0, 1e-13 * (2.0 * m)), near(b, b0, 1e-13 * (2.0 * m)), near(d, d0, 1.2e-13 * m)
  require near(b0 - a0, d0 / 2.0, 2e-14 * m)

  claim near(b - a, d / 2.0, 1e-14 * (cutting_factor * m))

  slope_differences(a, a0, b, b0, m)
  slope_changes(b - a, b0 - a0, d, d0, m)
}

proof fn slope_differences(a: F64, a0: F64, b: F64, b0: F64, m: Extent) {
  require a.abs() <= 2.0 * m, b.abs() <= 2.0 * m, a0.abs() <= 3.1 * m, b0.abs() <= 3.1 * m
  require near(a, a0, 1e-13 * (2.0 * m)), near(b, b0, 1e-13 * (2.0 * m))

  claim near(b - a, b0 - a0, 1e-12 * m)
  claim (b - a).abs() <= 7.0 * m and (b0 - a0).abs() <= 7.0 * m
}

proof fn slope_changes(change: F64, exact: F64, d: F64, d0: F64, m: Extent) {
  require change.abs() <= 7.0 * m, exact.abs() <= 7.0 * m, d.abs() <= 4.0 * m, d0.abs() <= 4.0 * m
  require near(change, exact, 1e-12 * m), near(d, d0, 1.2e-13 * m), near(exact, d0 / 2.0, 2e-14 * m)

  claim near(change, d / 2.0, 1e-14 * (cutting_factor * m))
}

pub proof fn positions_follow(c: Cubic, from: Place, to: Place, d: F64, m: Extent) {
  spec h = to.t - from.t
  spec mean = from.slope + d * (2.0 * from.bend + to.bend) / 6.0

  require c.is_within(m), from.is_on(c, m), to.is_on(c, m), spans(d, h, c.w)

  claim (to.position - from.position - d * mean).abs() <= 360.0 * (1e-14 * (cutting_factor * m))

  spec a = mix(c.u, c.v, from.t)
  spec b = mix(c.u, c.v, to.t)
  spec exact = c.slope(from.t) + h * (2.0 * a + b) / 6.0
  is_bounded(c, from.t, m)
  is_bounded(c, to.t, m)
  bends_span(d, h, c.w, from.bend, to.bend, a, b, m)
  changes_are_bounded(d, h, c.w, from.bend, to.bend, a, b, m)
  mean_errors_add(
    from.slope,
    c.slope(from.t),
    d * (2.0 * from.bend + to.bend),
    h * (2.0 * a + b),
    m,
  )
  mean_spans(d, h, c.w, mean, exact, m)
  exact_rises_follow(c, from.t, to.t, m)
  exact_positions_follow(c, c.rise(from.t), c.rise(to.t), h * exact, m)
  position_errors_add(
    from.position,
    c.p + c.w * c.rise(from.t),
    to.position,
    c.p + c.w * c.rise(to.t),
    d * mean,
    c.w * (h * exact),
    m,
  )
}

proof fn mean_errors_add(s: F64, s0: F64, d: F64, d0: F64, m: Extent) {
  require s.abs() <= 2.0 * m, s0.abs() <= 3.1 * m, d.abs() <= 4.0 * m, d0.abs() <= 4.0 * m
  require near(s, s0, 1e-13 * (2.0 * m)), near(d, d0, 1.2e-13 * m)

  claim near(s + d / 6.0, s0 + d0 / 6.0, 2.5e-13 * m)
  claim (s + d / 6.0).abs() <= 3.0 * m and (s0 + d0 / 6.0).abs() <= 4.0 * m
}

proof fn mean_spans(d: F64, h: F64, w: Width, mean: F64, exact: F64, m: Extent) {
  require spans(d, h, w),
    mean.abs() <= 3.0 * m,
    exact.abs() <= 4.0 * m,
    near(mean, exact, 2.5e-13 * m)

  claim near(d * mean, w * (h * exact), 3.2e-13 * (720.0 * m))
  claim (d * mean).abs() <= 3000.0 * m and (h * exact).abs() <= 4.1 * m

  mean_error(d, h, w, mean, exact, m)
  mean_is_bounded(d, h, w, mean, exact, m)
  mean_errors_are_small(d - h * w, h, w, mean, mean - exact, m)
  sum_is_small(
    d * mean - w * (h * exact),
    (d - h * w) * mean,
    w * (h * (mean - exact)),
    1e-14,
    2.6e-13,
    3e-14,
    3.2e-13,
    720.0 * m,
  )
}

proof fn mean_is_bounded(d: F64, h: F64, w: Width, mean: F64, exact: F64, m: Extent) {
  require 0.0 <= d <= w, h.abs() <= 1.0, mean.abs() <= 3.0 * m, exact.abs() <= 4.0 * m
  claim (d * mean).abs() <= 3000.0 * m and (h * exact).abs() <= 4.1 * m
}

proof fn mean_error(d: F64, h: F64, w: Width, mean: F64, exact: F64, m: Extent) {
  require 0.0 <= d <= w, h.abs() <= 1.0, mean.abs() <= 3.0 * m, exact.abs() <= 4.0 * m

  spec parts = (d - h * w) * mean + w * (h * (mean - exact))

  claim near(d * mean - w * (h * exact), parts, 3e-14 * (720.0 * m))
}

proof fn mean_errors_are_small(slip: F64, h: F64, w: Width, mean: F64, error: F64, m: Extent) {
  require slip.abs() <= 3e-15 * w, h.abs() <= 1.0, mean.abs() <= 3.0 * m, error.abs() <= 2.5e-13 * m

  claim (slip * mean).abs() <= 1e-14 * (720.0 * m)
  claim (w * (h * error)).abs() <= 2.6e-13 * (720.0 * m)
}

proof fn exact_rises_follow(c: Cubic, from: Fraction, to: Fraction, m: Extent) {
  require c.is_within(m)

  spec h = to - from
  spec mean = c.slope(from) + h * (2.0 * mix(c.u, c.v, from) + mix(c.u, c.v, to)) / 6.0

  claim near(c.rise(to) - c.rise(from), h * mean, 5e-14 * m)
}

proof fn exact_positions_follow(c: Cubic, a: F64, b: F64, rise: F64, m: Extent) {
  require c.is_within(m), a.abs() <= 2.0 * m, b.abs() <= 2.0 * m, rise.abs() <= 4.1 * m
  require near(b - a, rise, 5e-14 * m)

  claim near((c.p + c.w * b) - (c.p + c.w * a), c.w * rise, 1e-13 * (720.0 * m))
  claim (c.p + c.w * a).abs() <= 3000.0 * m and (c.p + c.w * b).abs() <= 3000.0 * m
  claim (c.w * rise).abs() <= 3000.0 * m

  rise_error(c, a, b, rise, m)
  widened(c.w, b - a - rise, 5e-14, 6e-14, m)
  sum_is_small(
    (c.p + c.w * b) - (c.p + c.w * a) - c.w * rise,
    c.w * (b - a - rise),
    0.0,
    6e-14,
    1e-16,
    3e-14,
    1e-13,
    720.0 * m,
  )
}

proof fn rise_error(c: Cubic, a: F64, b: F64, rise: F64, m: Extent) {
  require c.is_within(m), a.abs() <= 2.0 * m, b.abs() <= 2.0 * m, rise.abs() <= 4.1 * m

  spec error = (c.p + c.w * b) - (c.p + c.w * a) - c.w * rise

  claim near(error, c.w * (b - a - rise) + 0.0, 3e-14 * (720.0 * m))
  claim (c.p + c.w * a).abs() <= 3000.0 * m and (c.p + c.w * b).abs() <= 3000.0 * m
  claim (c.w * rise).abs() <= 3000.0 * m
}

proof fn position_errors_add(a: F64, a0: F64, b: F64, b0: F64, d: F64, d0: F64, m: Extent) {
  require a.abs() <= 720.0 * m, b.abs() <= 720.0 * m, a0.abs() <= 3000.0 * m, b0.abs() <= 3000.0 * m
  require d.abs() <= 3000.0 * m, d0.abs() <= 3000.0 * m
  require near(a, a0, 2.5e-13 * (720.0 * m)), near(b, b0, 2.5e-13 * (720.0 * m))
  require near(d, d0, 3.2e-13 * (720.0 * m)), near(b0 - a0, d0, 1e-13 * (720.0 * m))

  claim near(b - a, d, 360.0 * (1e-14 * (cutting_factor * m)))
}
