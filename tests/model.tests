// A slow, plain spline to compare the library with. It calls none of the library's code. It writes
// down what SPEC.md asks of each cubic's four coefficients, and solves all of that at once.

import /src/points { Point }

// The points are in rising order, from 0 up to 360 degrees.
pub type Model { points: List<Point>, coefficients: List<F64> }

pub fn Model.new(points: [Point]) -> Model {
  count = points.size
  var rows = List<List<F64>>()
  for i, point in points {
    next = (i + 1) % count
    end = if next == 0 { points[0].angle + 360.0 } else { points[next].angle }
    width = end - point.angle

    // Each cubic starts at its point.
    var start = List.filled(4 * count + 1, 0.0)
    start[4 * i] = 1.0
    start[4 * count] = point.position
    rows.push(start)

    // It ends with the position and the first two derivatives that the next one starts with.
    for order in 0..3 {
      var join = List.filled(4 * count + 1, 0.0)
      for power in 0..4 {
        join[4 * i + power] += derivative_of_power(power, order, width)
        join[4 * next + power] -= derivative_of_power(power, order, 0.0)
      }

      rows.push(join)
    }
  }

  Model { points, coefficients: solve(rows) }
}

// Returns the position if `order` is 0, and otherwise that derivative of it by the angle.
pub fn Model.derivative(self, order: Int, angle: F64) -> F64 {
  i = @points.find_last_where(point => point.angle <= angle.floor_mod(360.0)) else @points.size - 1
  offset = (angle - @points[i].angle).floor_mod(360.0)
  [0, 1, 2, 3].sum(
    power => @coefficients[4 * i + power] * derivative_of_power(power, order, offset)
  )
}

// Returns the lowest and highest values of a derivative. It searches, and solves no equation for
// them: each dip or peak among its samples is narrowed down by thirds.
pub fn Model.range(self, order: Int) -> (F64, F64) {
  (-@highest(order, -1.0), @highest(order, 1.0))
}

fn Model.highest(self, order: Int, sign: F64) -> F64 {
  samples = List.filled_by(1440, i => sign * @derivative(order, F64(i) / 4.0))
  var best = samples.max() else panic("there are samples")
  for i, sample in samples {
    if sample <= samples[(i + 1439) % 1440] or sample < samples[(i + 1) % 1440] { continue }
    var from = F64(i - 1) / 4.0, to = F64(i + 1) / 4.0
    for _ in 0..50 {
      (left, right) = (from + (to - from) / 3.0, to - (to - from) / 3.0)
      (at_left, at_right) = (sign * @derivative(order, left), sign * @derivative(order, right))
      if at_left < at_right { from = left } else { to = right }
      best = max(best, max(at_left, at_right))
    }
  }

  best
}

fn derivative_of_power(power: Int, order: Int, x: F64) -> F64 {
  if order > power { return 0.0 }
  var result = x.powi(power - order)
  for step in 0..order { result *= F64(power - step) }
  result
}

// Gauss-Jordan elimination. The last number in each row is its right-hand side.
fn solve(take rows: List<List<F64>>) -> List<F64> {
  size = rows.size
  for column in 0..size {
    best = rows[column..].find_max_by(row => row[column].abs()) else panic("a row is left")
    rows.swap(column, column + best)
    pivot = copy rows[column]
    for i in 0..size {
      if i == column { continue }
      factor = rows[i][column] / pivot[column]
      for k in column..=size { rows[i][k] -= factor * pivot[k] }
    }
  }

  List.filled_by(size, i => rows[i][size] / rows[i][i])
}

// Up to a dozen points for a test to generate, as whole degrees and millimeters.
pub type Sketch = List<(Degree, u8)> where 1 <= it.size <= 12
pub type Degree = Int where 0 <= it < 360

// Returns a sketch's points in rising order, with one at each angle.
pub fn points_of(sketch: Sketch) -> List<Point> {
  var pairs = sketch.sorted()
  pairs.dedup_by(pair => pair.0)
  pairs.map(((angle, position)) => Point { angle: F64(angle), position: F64(position) })
}
