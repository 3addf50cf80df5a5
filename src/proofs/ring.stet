// How much rounding can do to the solver in spline.stet. These lemmas are about plain numbers.
//
// `a` and `c` are the widths before and after a point, and no chord is steeper than `m`. Widths can
// differ by a factor of 1e11, so each bend is bounded by a multiple of `m` over the width beside
// it. Every term of an equation is then a small multiple of `m`, and so is its rounding error.
//
// The prover manages one formula at a time, so most of these just name the parts of a longer one.

import ../smooth { fitting_factor }

type Width = F64 where 1e-9 <= it <= 4000.0
type Value = F64 where -1e35 <= it <= 1e35
type Coupling = F64 where -0.501 <= it <= 0.0

// What a term is measured against. That's the points' steepness or a multiple of it, or for a share
// of the first bend, a multiple of the width around the first point.
type Magnitude = F64 where 1e-30 <= it <= 1e22

spec fn divisor(a: F64, c: F64, n: F64) -> F64 { 2.0 * (a + c) + a * n }

// By how much three bends in a row miss the equation of the middle one.
pub spec fn residual(a: F64, c: F64, total: F64, x: F64, y: F64, z: F64) -> F64 {
  a * x + 2.0 * (a + c) * y + c * z - total
}

pub proof fn narrower(a: Width, c: Width, x: F64, bound: Magnitude) {
  require x.abs() <= bound / (a + c)
  claim x.abs() <= bound / a and x.abs() <= bound / c
}

pub proof fn weighted(w: Width, x: Value, bound: Magnitude) {
  require x.abs() <= bound / w
  claim (w * x).abs() <= 1.001 * bound
}

// Equal bends leave the same residual, even if one is 0 and the other is -0.
pub proof fn same_residual(a: Width, c: Width, total: Value, bends: [F64; 3], same: [F64; 3]) {
  require bends[0].abs() <= 1e35, bends[1].abs() <= 1e35, bends[2].abs() <= 1e35
  require bends[0] == same[0], bends[1] == same[1], bends[2] == same[2]

  claim residual(a, c, total, bends[0], bends[1], bends[2])
    == residual(a, c, total, same[0], same[1], same[2])

  spec b = 2.0 * (a + c)
  same_product(a, bends[0], same[0])
  same_product(b, bends[1], same[1])
  same_product(c, bends[2], same[2])
  same_sum(a * bends[0], b * bends[1], a * same[0], b * same[1])
  same_sum(a * bends[0] + b * bends[1], c * bends[2], a * same[0] + b * same[1], c * same[2])
}

proof fn same_product(w: F64, x: Value, same: F64) {
  require 0.0 <= w <= 1e5, x == same
  claim w * x == w * same and (w * x).abs() <= 1e41
}

proof fn same_sum(x: F64, y: F64, same_x: F64, same_y: F64) {
  require x.abs() <= 1e50, y.abs() <= 1e50, x == same_x, y == same_y
  claim x + y == same_x + same_y
}

// The first sweep, where the previous bend is `k + n * this one`.
pub proof fn eliminating(a: Width, c: Width, total: Value, k: Value, n: Coupling, m: Magnitude) {
  require a <= 720.0, c <= 720.0, m <= 1e19
  require total.abs() <= 12.1 * m, k.abs() <= 25.0 * m / a

  claim ((total - a * k) / divisor(a, c, n)).abs() <= 25.0 * m / (a + c)
  claim -0.501 <= -c / divisor(a, c, n) <= 0.0

  weighted(a, k, 25.0 * m)
  quotient(a + c, divisor(a, c, n), total - a * k, m)
}

proof fn quotient(w: Width, d: Width, r: Value, m: Magnitude) {
  require d >= 1.498 * w, r.abs() <= 37.2 * m
  claim (r / d).abs() <= 25.0 * m / w
}

// The second sweep, where the next bend is `z`.
pub proof fn substituting(
  a: Width,
  c: Width,
  total: Value,
  k: Value,
  n: Coupling,
  z: Value,
  m: Magnitude,
) {
  require a <= 720.0, c <= 720.0, m <= 1e19
  require total.abs() <= 12.1 * m, k.abs() <= 25.0 * m / a, z.abs() <= 77.0 * m / c

  spec d = divisor(a, c, n)
  spec y = (total - a * k) / d + -c / d * z

  claim y.abs() <= 77.0 * m / (a + c)
  claim residual(a, c, total, k + n * y, y, z).abs() <= 1e-12 * m

  eliminating(a, c, total, k, n, m)
  weighted(a, k, 25.0 * m)
  weighted(c, z, 77.0 * m)
  prove d >= 1.498 * (a + c)
  carried(a + c, c, d, z, m)
  added(a + c, (total - a * k) / d, -c / d * z, m)
  undivided(c, d, total - a * k, z, m)
  regrouped(a, c, k, n, y, m)
  left_is_bounded(a, c, k, n, y, m)
  multiplied_back(d, a + c, y, m)
  substituting_sum(a * (k + n * y) + 2.0 * (a + c) * y, a * k, d * y, c * z, total, m)
}

proof fn carried(w: Width, c: Width, d: Width, z: Value, m: Magnitude) {
  require d >= 1.498 * w, z.abs() <= 77.0 * m / c
  claim (-c / d * z).abs() <= 51.5 * m / w
}

proof fn added(w: Width, x: Value, y: Value, m: Magnitude) {
  require x.abs() <= 25.0 * m / w, y.abs() <= 51.5 * m / w
  claim (x + y).abs() <= 77.0 * m / w
}

proof fn undivided(c: Width, d: Width, r: Value, z: Value, m: Magnitude) {
  require r.abs() <= 38.0 * m, z.abs() <= 77.0 * m / c
  claim (d * (r / d + -c / d * z) + c * z - r).abs() <= 2e-13 * m
}

proof fn regrouped(a: Width, c: Width, k: Value, n: Coupling, y: Value, m: Magnitude) {
  require k.abs() <= 25.0 * m / a, y.abs() <= 77.0 * m / (a + c)

  spec left = a * (k + n * y) + 2.0 * (a + c) * y

  claim (left - (a * k + divisor(a, c, n) * y)).abs() <= 5e-13 * m
}

proof fn left_is_bounded(a: Width, c: Width, k: Value, n: Coupling, y: Value, m: Magnitude) {
  require k.abs() <= 25.0 * m / a, y.abs() <= 77.0 * m / (a + c)
  claim (a * (k + n * y) + 2.0 * (a + c) * y).abs() <= 300.0 * m
}

proof fn multiplied_back(d: Width, w: Width, y: Value, m: Magnitude) {
  require d <= 2.001 * w, y.abs() <= 77.0 * m / w
  claim (d * y).abs() <= 200.0 * m
}

proof fn substituting_sum(
  left: Value,
  ak: Value,
  dy: Value,
  cz: Value,
  total: Value,
  m: Magnitude,
) {
  require left.abs() <= 300.0 * m, ak.abs() <= 26.0 * m, dy.abs() <= 200.0 * m
  require cz.abs() <= 78.0 * m, total.abs() <= 13.0 * m
  require (dy + cz - (total - ak)).abs() <= 2e-13 * m, (left - (ak + dy)).abs() <= 5e-13 * m

  claim (left + cz - total).abs() <= 1e-12 * m
}

// In neither sweep does a bend depend on the first one by a factor of more than 1.
pub proof fn shares_shrink(a: Width, c: Width, k: F64, n: Coupling, z: F64) {
  require k.abs() <= 1.0, z.abs() <= 1.0

  spec d = divisor(a, c, n)

  claim ((0.0 - a * k) / d).abs() <= 1.0
  claim ((0.0 - a * k) / d + -c / d * z).abs() <= 1.0
}

// The first bend's own equation, where the bends beside it are `k + share * first`.
pub proof fn closing(
  a: Width,
  c: Width,
  total: Value,
  kx: Value,
  sx: F64,
  kz: Value,
  sz: F64,
  m: Magnitude,
) {
  require a <= 720.0, c <= 720.0, m <= 1e19, total.abs() <= 12.1 * m
  require kx.abs() <= 77.0 * m / a, kz.abs() <= 77.0 * m / c, sx.abs() <= 1.0, sz.abs() <= 1.0

  spec r = total - a * kx - c * kz
  spec d = 2.0 * (a + c) + a * sx + c * sz
  spec first = r / d

  claim first.abs() <= 168.0 * m / (a + c) and first.abs() <= 620.0 * m / (a + c)
  claim residual(a, c, total, kx + sx * first, first, kz + sz * first).abs() <= 2e-11 * m

  weighted(a, kx, 77.0 * m)
  weighted(c, kz, 77.0 * m)
  prove d >= 0.999 * (a + c)
  closing_quotient(a + c, d, r, m)
  narrower(a, c, first, 168.0 * m)
  closing_term(a, kx, sx, first, m)
  closing_term(c, kz, sz, first, m)
  closing_terms(a, c, sx, sz, first, m)

  spec y = 2.0 * (a + c) * first
  closing_rest(y, a * kx, c * kz, a * sx * first, c * sz * first, d * first, total, m)
  closing_sum(
    a * (kx + sx * first),
    y,
    c * (kz + sz * first),
    a * kx + a * sx * first,
    c * kz + c * sz * first,
    total,
    m,
  )
}

proof fn closing_quotient(w: Width, d: F64, r: Value, m: Magnitude) {
  require 0.999 * w <= d <= 1e4, r.abs() <= 167.0 * m

  claim (r / d).abs() <= 168.0 * m / w and (r / d).abs() <= 620.0 * m / w
  claim (d * (r / d) - r).abs() <= 1e-13 * m
  claim (d * (r / d)).abs() <= 170.0 * m
  claim (2.0 * w * (r / d)).abs() <= 340.0 * m
}

proof fn closing_term(w: Width, k: Value, share: F64, first: Value, m: Magnitude) {
  require k.abs() <= 77.0 * m / w, share.abs() <= 1.0, first.abs() <= 168.0 * m / w

  claim (w * (k + share * first) - (w * k + w * share * first)).abs() <= 5e-13 * m
  claim (w * share * first).abs() <= 170.0 * m
  claim (w * (k + share * first)).abs() <= 250.0 * m
  claim (w * k + w * share * first).abs() <= 250.0 * m
}

proof fn closing_terms(a: Width, c: Width, sx: F64, sz: F64, first: Value, m: Magnitude) {
  require sx.abs() <= 1.0, sz.abs() <= 1.0, first.abs() <= 168.0 * m / (a + c)

  spec apart = 2.0 * (a + c) * first + a * sx * first + c * sz * first

  claim ((2.0 * (a + c) + a * sx + c * sz) * first - apart).abs() <= 1e-12 * m
}

proof fn closing_rest(
  y: Value,
  kx: Value,
  kz: Value,
  fx: Value,
  fz: Value,
  all: Value,
  total: Value,
  m: Magnitude,
) {
  require y.abs() <= 340.0 * m, kx.abs() <= 78.0 * m, kz.abs() <= 78.0 * m, total.abs() <= 13.0 * m
  require fx.abs() <= 170.0 * m, fz.abs() <= 170.0 * m, all.abs() <= 170.0 * m
  require (all - (y + fx + fz)).abs() <= 1e-12 * m, (all - (total - kx - kz)).abs() <= 1e-13 * m

  claim ((kx + fx) + y + (kz + fz) - total).abs() <= 1e-11 * m
}

proof fn closing_sum(
  x: Value,
  y: Value,
  z: Value,
  near_x: Value,
  near_z: Value,
  total: Value,
  m: Magnitude,
) {
  require x.abs() <= 250.0 * m, y.abs() <= 340.0 * m, z.abs() <= 250.0 * m, total.abs() <= 13.0 * m
  require near_x.abs() <= 250.0 * m, near_z.abs() <= 250.0 * m
  require (x - near_x).abs() <= 5e-13 * m, (z - near_z).abs() <= 5e-13 * m
  require (near_x + y + near_z - total).abs() <= 1e-11 * m

  claim (x + y + z - total).abs() <= 2e-11 * m
}

// A bend is `k + share * first`, and `whole` is the width on both sides of the first point.
pub proof fn term(w: Width, k: Value, share: Value, first: Value, whole: Width, m: Magnitude) {
  require k.abs() <= 77.0 * m / w, share.abs() <= 77.0 * (whole / 24.0) / w
  require first.abs() <= 168.0 * m / whole

  spec bend = k + share * first

  claim bend.abs() <= 620.0 * m / w
  claim (w * bend - (w * k + w * share * first)).abs() <= 1e-12 * m
  claim (2.0 * w * bend - (2.0 * w * k + 2.0 * w * share * first)).abs() <= 2e-12 * m
  claim (w * bend).abs() <= 630.0 * m and (2.0 * w * bend).abs() <= 1300.0 * m
  claim (w * k).abs() <= 78.0 * m and (2.0 * w * k).abs() <= 160.0 * m
  claim (w * share).abs() <= 3.3 * whole and (2.0 * w * share).abs() <= 6.6 * whole
  claim (w * share * first).abs() <= 550.0 * m and (2.0 * w * share * first).abs() <= 1100.0 * m
}

// The shares solve the equation with a total of 0, so the first bend's value makes no difference.
pub proof fn shares_cancel(x: Value, y: Value, z: Value, first: Value, whole: Width, m: Magnitude) {
  require x.abs() <= 3.3 * whole, y.abs() <= 6.6 * whole, z.abs() <= 3.3 * whole
  require first.abs() <= 168.0 * m / whole, (x + y + z - 0.0).abs() <= 1e-12 * (whole / 24.0)

  claim (x * first + y * first + z * first).abs() <= 1e-11 * m
}

// A term of an equation, and the parts of it that come from a constant and from the first bend.
pub spec data Term { whole: F64, constant: F64, of_first: F64 }

pub proof fn terms_sum(x: Term, y: Term, z: Term, total: Value, m: Magnitude) {
  require x.whole.abs() <= 630.0 * m, y.whole.abs() <= 1300.0 * m, z.whole.abs() <= 630.0 * m
  require x.constant.abs() <= 78.0 * m, y.constant.abs() <= 160.0 * m, z.constant.abs() <= 78.0 * m
  require x.of_first.abs() <= 550.0 * m,
    y.of_first.abs() <= 1100.0 * m,
    z.of_first.abs() <= 550.0 * m
  require total.abs() <= 13.0 * m
  require (x.whole - (x.constant + x.of_first)).abs() <= 1e-12 * m
  require (y.whole - (y.constant + y.of_first)).abs() <= 2e-12 * m
  require (z.whole - (z.constant + z.of_first)).abs() <= 1e-12 * m
  require (x.constant + y.constant + z.constant - total).abs() <= 1e-12 * m
  require (x.of_first + y.of_first + z.of_first).abs() <= 1e-11 * m

  claim (x.whole + y.whole + z.whole - total).abs() <= 2e-11 * m
}

// The slope at the start of a chord whose ends have the bends `x` and `y`.
spec fn slope_at(w: F64, chord: F64, x: F64, y: F64) -> F64 { chord - w * (2.0 * x + y) / 6.0 }

pub proof fn start_slope(w: Width, chord: Value, x: Value, y: Value, m: Magnitude) {
  require chord.abs() <= m, x.abs() <= 620.0 * m / w, y.abs() <= 620.0 * m / w

  claim slope_at(w, chord, x, y).abs() <= fitting_factor * m
  claim (w * x).abs() <= fitting_factor * m and (w * y).abs() <= fitting_factor * m
}

pub proof fn positions_meet(w: Width, from: F64, to: F64, x: Value, y: Value, m: Magnitude) {
  require w <= 720.0,
    from.abs() / 360.0 <= m,
    to.abs() / 360.0 <= m,
    from.abs() <= 1e9,
    to.abs() <= 1e9
  require ((to - from) / w).abs() <= m, x.abs() <= 620.0 * m / w, y.abs() <= 620.0 * m / w

  spec mean_slope = slope_at(w, (to - from) / w, x, y) + w * (2.0 * x + y) / 6.0

  claim (to - from - w * mean_slope).abs() <= 360.0 * (1e-14 * (fitting_factor * m))
  claim from.abs() <= 360.0 * (fitting_factor * m) and to.abs() <= 360.0 * (fitting_factor * m)

  prove (mean_slope - (to - from) / w).abs() <= 1e-12 * m by {
    slope_undone(w, (to - from) / w, x, y, m)
  }

  rise_undone(w, to - from, mean_slope, m)
}

proof fn slope_undone(w: Width, chord: Value, x: Value, y: Value, m: Magnitude) {
  require chord.abs() <= m, x.abs() <= 620.0 * m / w, y.abs() <= 620.0 * m / w
  claim (slope_at(w, chord, x, y) + w * (2.0 * x + y) / 6.0 - chord).abs() <= 1e-12 * m
}

proof fn rise_undone(w: Width, rise: Value, mean_slope: F64, m: Magnitude) {
  require w <= 720.0, rise.abs() <= 721.0 * m, (rise / w).abs() <= m
  require (mean_slope - rise / w).abs() <= 1e-12 * m

  claim (rise - w * mean_slope).abs() <= 360.0 * (1e-14 * (fitting_factor * m))

  prove mean_slope.abs() <= 2.0 * m

  rise_error(w, rise, mean_slope, m)
  widened(w, mean_slope - rise / w, 1e-12 * m)
  rise_error_is_small(rise - w * mean_slope, w * (mean_slope - rise / w), m)
}

proof fn rise_error(w: Width, rise: F64, mean_slope: F64, m: Magnitude) {
  require w <= 720.0, rise.abs() <= 721.0 * m, mean_slope.abs() <= 2.0 * m
  claim (rise - w * mean_slope + w * (mean_slope - rise / w)).abs() <= 1e-11 * m
}

proof fn widened(w: Width, x: F64, bound: F64) {
  require w <= 720.0, 1e-50 <= bound <= 1e30, x.abs() <= bound
  claim (w * x).abs() <= 720.5 * bound
}

proof fn rise_error_is_small(error: F64, expected: F64, m: Magnitude) {
  require (error + expected).abs() <= 1e-11 * m, expected.abs() <= 720.5 * (1e-12 * m)
  claim error.abs() <= 360.0 * (1e-14 * (fitting_factor * m))
}

// The equation at a point says that the slope doesn't jump there.
pub proof fn slopes_meet(
  a: Width,
  c: Width,
  before: Value,
  after: Value,
  x: Value,
  y: Value,
  z: Value,
  m: Magnitude,
) {
  require before.abs() <= m, after.abs() <= m
  require x.abs() <= 620.0 * m / a, y.abs() <= 620.0 * m / (a + c), z.abs() <= 620.0 * m / c

  spec miss = residual(a, c, 6.0 * (after - before), x, y, z)
  spec jump = slope_at(c, after, y, z) - slope_at(a, before, x, y) - a * (x + y) / 2.0

  require miss.abs() <= 2e-11 * m

  claim jump.abs() <= 1e-14 * (fitting_factor * m)

  jump_is_residual(a, c, before, after, x, y, z, m)
  jump_is_small(jump, miss, m)
}

proof fn jump_is_residual(
  a: Width,
  c: Width,
  before: Value,
  after: Value,
  x: Value,
  y: Value,
  z: Value,
  m: Magnitude,
) {
  require before.abs() <= m, after.abs() <= m
  require x.abs() <= 620.0 * m / a, y.abs() <= 620.0 * m / (a + c), z.abs() <= 620.0 * m / c

  spec jump = slope_at(c, after, y, z) - slope_at(a, before, x, y) - a * (x + y) / 2.0

  claim (jump + residual(a, c, 6.0 * (after - before), x, y, z) / 6.0).abs() <= 3e-12 * m
}

proof fn jump_is_small(jump: F64, miss: F64, m: Magnitude) {
  require miss.abs() <= 2e-11 * m, (jump + miss / 6.0).abs() <= 3e-12 * m
  claim jump.abs() <= 1e-14 * (fitting_factor * m)
}
