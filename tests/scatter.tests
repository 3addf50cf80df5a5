// Points that are less tidy than a sketch's.

import random
import /src/points { Point }

// Returns up to `most` points in rising order, from 0 up to 360 degrees, with positions from -1 to
// 1. No number is whole, and the gaps are of every size from `least_gap` up.
pub fn scatter(seed: Int, most: Int, least_gap: F64) -> List<Point> {
  var rng = random.new(seed), points = List<Point>()
  var angle = 360.0 * rng.float(), position = 2.0 * rng.float() - 1.0
  (count, end) = (rng.between(2, most), angle + 360.0 - 2.0 * least_gap)
  widest = 720.0 / F64(count)
  is_gentle = rng.chance(0.5)
  while points.size < count and angle < end {
    points.push(Point { angle: angle % 360.0, position })
    gap = if rng.chance(0.5) {
      1.1 * least_gap * (widest / least_gap).pow(rng.float())
    } else {
      1.1 * least_gap + widest * rng.float()
    }

    // A gentle curve moves less between closer points. The others swing far outside their points.
    step = (2.0 * rng.float() - 1.0) * (if is_gentle { gap / widest } else { 1.0 })
    position = (position + step).clamp(-1.0, 1.0)
    angle += gap
  }

  points.sorted_by(point => point.angle)
}

// These go down to the closest that points can be, where the model's own rounding would spoil it.
pub fn crowded(seed: Int) -> List<Point> { scatter(seed, 200, 1e-9) }

pub fn scaled(points: [Point], factor: F64) -> List<Point> {
  points.map(point => Point { ..point, position: point.position * factor })
}

// Returns some angles across each gap between the points, however narrow it is.
pub fn angles_between(points: [Point], per_gap: Int) -> List<F64> {
  var angles = List<F64>()
  for i, point in points {
    end = if points.get(i + 1) is some(next) { next.angle } else { points[0].angle + 360.0 }
    for step in 0..per_gap {
      angles.push(point.angle + (end - point.angle) * F64(step) / F64(per_gap))
    }
  }

  angles
}
