// Going round the shaft, where the first place comes after the last.

import ./units { Angle, revolution }

pub fn next_index(index: Size, count: Size) -> Size {
  require index < count

  if index + 1 == count { 0 } else { index + 1 }
}

pub fn previous_index(index: Size, count: Size) -> Size {
  require index < count

  if index == 0 { count - 1 } else { index - 1 }
}

expect next_index(0, 3) == 1 and next_index(2, 3) == 0 and next_index(0, 1) == 0
expect previous_index(1, 3) == 0 and previous_index(0, 3) == 2 and previous_index(0, 1) == 0

// Angles that are closer than this many degrees count as one. Otherwise 0.1 and 360.1, which differ
// by a rounding error once they're wrapped, would force the arm to stop between them.
const same_angle_tolerance = 1e-9

// Returns true if the shaft turns forward by less than 1e-9 degrees from one angle to the other.
pub spec fn is_just_before(from: F64, to: F64) -> Bool {
  if from <= to { to - from < 1e-9 } else { to + 360.0 - from < 1e-9 }
}

pub spec fn count_as_one(a: F64, b: F64) -> Bool { is_just_before(a, b) or is_just_before(b, a) }

// Returns true if two angles count as one.
pub fn are_one(a: Angle, b: Angle) -> Bool {
  claim result == count_as_one(a, b)

  (low, high) = if a <= b { (a, b) } else { (b, a) }
  are_one_directly(low, high) or are_one_across_zero(low, high)
}

// These are the two ways round from one angle to another, for a caller that knows which is lower.
pub fn are_one_directly(low: Angle, high: Angle) -> Bool { high - low < same_angle_tolerance }

pub fn are_one_across_zero(low: Angle, high: Angle) -> Bool {
  low + revolution - high < same_angle_tolerance
}
