// How errors add up. In these lemmas no number is much larger than `m`, and the errors `j`, `k` and
// `total` are fractions of `m`.

pub type Bound = F64 where 1e-30 <= it <= 1e30
pub type Fraction = F64 where 0.0 <= it <= 1.0
pub type Width = F64 where 1e-10 <= it <= 720.0

type Slack = F64 where 1e-16 <= it <= 1e-6

pub spec fn near(x: F64, y: F64, tolerance: F64) -> Bool { (x - y).abs() <= tolerance }

pub spec fn mix(a: F64, b: F64, t: F64) -> F64 { a + t * (b - a) }

// Two errors in a row add up.
pub proof fn chain(x: F64, y: F64, z: F64, j: Slack, k: Slack, total: Slack, m: Bound) {
  require x.abs() <= m, near(x, y, j * m), near(y, z, k * m), 1.01 * (j + k) + 4e-15 <= total

  claim near(x, z, total * m)

  stays_bounded(x, y, j, m)
  stays_bounded(y, z, k, m)
  chain_errors(x, y, z, m)
  sum_is_small(x - z, x - y, y - z, j, k, 3e-15, total, m)
}

pub proof fn stays_bounded(x: F64, y: F64, k: Slack, m: Bound) {
  require x.abs() <= 1.1 * m, near(x, y, k * m)

  claim y.abs() <= 1.2 * m
  claim if x.abs() <= m { y.abs() <= 1.1 * m }
}

proof fn chain_errors(x: F64, y: F64, z: F64, m: Bound) {
  require x.abs() <= 1.2 * m, y.abs() <= 1.2 * m, z.abs() <= 1.2 * m
  claim near(x - z, (x - y) + (y - z), 3e-15 * m)
}

// An error that's nearly the sum of two small ones is small.
pub proof fn sum_is_small(
  error: F64,
  a: F64,
  b: F64,
  j: Slack,
  k: Slack,
  rest: Slack,
  total: Slack,
  m: Bound,
) {
  require a.abs() <= j * m, b.abs() <= k * m, near(error, a + b, rest * m)
  require 1.001 * (j + k + rest) <= total

  claim error.abs() <= total * m

  slacks_add(j, k, rest, total, m)
  bounds_add(error, a, b, j * m, k * m, rest * m)
}

proof fn slacks_add(j: Slack, k: Slack, rest: Slack, total: Slack, m: Bound) {
  require 1.001 * (j + k + rest) <= total
  claim 1.0001 * (j * m + k * m + rest * m) <= total * m
}

proof fn bounds_add(error: F64, a: F64, b: F64, e: F64, f: F64, g: F64) {
  require 1e-50 <= e <= 1e30, 1e-50 <= f <= 1e30, 1e-50 <= g <= 1e30
  require a.abs() <= e, b.abs() <= f, near(error, a + b, g)

  claim error.abs() <= 1.0001 * (e + f + g)
}

pub proof fn mix_is_bounded(a: F64, b: F64, t: Fraction, j: F64, total: F64, m: Bound) {
  require 1e-16 <= j <= 10.0, 1.002 * j <= total <= 10.0, a.abs() <= j * m, b.abs() <= j * m

  claim mix(a, b, t).abs() <= total * m

  mix_within(a, b, t, j * m)
  prove 1.001 * (j * m) <= total * m
}

proof fn mix_within(a: F64, b: F64, t: Fraction, bound: F64) {
  require 1e-50 <= bound <= 1e32, a.abs() <= bound, b.abs() <= bound
  claim mix(a, b, t).abs() <= 1.001 * bound
}

pub proof fn mix_is_nearly_between(a: F64, b: F64, t: Fraction, m: F64) {
  require 1e-30 <= m <= 1e36, a.abs() <= m, b.abs() <= m

  claim near(mix(a, b, t).clamp(min(a, b), max(a, b)), mix(a, b, t), 2e-15 * m)
  claim if t == 0.0 { near(a, mix(a, b, t), 2e-15 * m) }
  claim if t == 1.0 { near(b, mix(a, b, t), 2e-15 * m) }
}

// Mixing two numbers doesn't magnify their errors.
pub proof fn mixes(
  mixed: F64,
  a: F64,
  b: F64,
  x: F64,
  y: F64,
  t: Fraction,
  k: Slack,
  total: Slack,
  m: Bound,
) {
  require mixed.abs() <= m, a.abs() <= m, b.abs() <= m, near(mixed, mix(a, b, t), 2e-15 * m)
  require near(a, x, k * m), near(b, y, k * m), k <= 1e-7, 1.02 * k + 1.5e-14 <= total

  claim near(mixed, mix(x, y, t), total * m)

  stays_bounded(a, x, k, m)
  stays_bounded(b, y, k, m)
  mix_is_bounded(a - x, b - y, t, k, 1.002 * k, m)
  mix_errors(mixed, a, b, x, y, t, m)
  sum_is_small(
    mixed - mix(x, y, t),
    mixed - mix(a, b, t),
    mix(a - x, b - y, t),
    2e-15,
    1.002 * k,
    1e-14,
    total,
    m,
  )
}

proof fn mix_errors(mixed: F64, a: F64, b: F64, x: F64, y: F64, t: Fraction, m: Bound) {
  require mixed.abs() <= m, a.abs() <= m, b.abs() <= m, x.abs() <= 1.1 * m, y.abs() <= 1.1 * m
  claim near(mixed - mix(x, y, t), (mixed - mix(a, b, t)) + mix(a - x, b - y, t), 1e-14 * m)
}

// Multiplying by a width turns an error in a slope into one in a position.
pub proof fn widened(w: F64, x: F64, k: Slack, total: Slack, m: Bound) {
  require w.abs() <= 720.0, x.abs() <= k * m, 1.01 * k <= total

  claim (w * x).abs() <= total * (720.0 * m)

  widened_within(w, x, k * m)
  widened_slack(k, total, m)
}

proof fn widened_within(w: F64, x: F64, bound: F64) {
  require w.abs() <= 720.0, 1e-50 <= bound <= 1e30, x.abs() <= bound
  claim (w * x).abs() <= 720.5 * bound
}

proof fn widened_slack(k: Slack, total: Slack, m: Bound) {
  require 1.01 * k <= total
  claim 720.5 * (k * m) <= total * (720.0 * m)
}
