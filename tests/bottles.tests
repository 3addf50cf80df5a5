// The limits, points and dwells that the tests teach.

import /src/dwells { Dwell }
import /src/limits { Limits }
import /src/points { Point }

pub fn travel(min_position: F64, max_position: F64) -> Limits {
  Limits { min_position, max_position, max_speed: 1000.0, max_acceleration: 20_000.0 }
}

pub const roomy = travel(-1e6, 1e6)

// The sample firmware's limits, and its wine bottle.
pub fn labeler(least_gap: F64 = 2.0) -> Limits {
  Limits { ..travel(0.0, 120.0), max_speed: 900.0, max_acceleration: 15_000.0, least_gap }
}

pub fn labeler_on(min_position: F64, max_position: F64) -> Limits {
  Limits { ..labeler(), min_position, max_position }
}

pub fn points_at(pairs: [(F64, F64)]) -> List<Point> {
  pairs.map(((angle, position)) => Point { angle, position })
}

// Goes out by 90 mm in half a revolution, as 90 * (3t² - 2t³), and comes back the same way.
pub const stroke = points_at([(0.0, 0.0), (180.0, 90.0)])

// Its points are from 0 to 90 mm, but halfway between the last two it bulges to 112.5 mm.
pub fn bulge(turned_by: F64) -> List<Point> {
  points_at([(turned_by, 0.0), (turned_by + 120.0, 90.0), (turned_by + 240.0, 90.0)])
}

pub const wine = points_at([
  (0.0, 10.0),
  (60.0, 30.0),
  (120.0, 85.0),
  (180.0, 105.0),
  (240.0, 85.0),
  (300.0, 30.0),
])

pub fn wine_and(pairs: [(F64, F64)]) -> List<Point> { wine + points_at(pairs) }

pub fn dwell(start_angle: F64, end_angle: F64, position: F64) -> Dwell {
  Dwell { start_angle, end_angle, position }
}

// Where the sample's arm picks up a label, and where it presses it on.
pub const home = dwell(330.0, 30.0, 0.0)
pub const press = dwell(150.0, 210.0, 100.0)
