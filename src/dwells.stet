// Checks the dwells that a technician taught, and puts them in order around the shaft.

import ./points { are_one }
import ./refusal { Overlap, Refusal }
import ./units { Angle, Millimeters, wrap_angle }

// The arm stands at a position, in millimeters, while the shaft turns forward from one angle to the
// other, in degrees. That includes both angles, and may cross 0.
pub data Dwell { start_angle: F64, end_angle: F64, position: F64 }

// A dwell whose numbers are known to be in range, and its index in the list that was taught.
data CheckedDwell { index: Size, start: Angle, end: Angle, position: Millimeters }

// Returns true if the angle is in the dwell, or counts as one with either of its ends.
fn CheckedDwell.covers(self, angle: Angle) -> Bool {
  is_between = if @start < @end { @start < angle < @end } else { @start < angle or angle < @end }
  is_between or are_one(angle, @start) or are_one(angle, @end)
}

// Returns the dwells in the order of their starts.
fn ordered_dwells(taught: [Dwell]) -> List<CheckedDwell> fails Refusal {
  var dwells = List<CheckedDwell>()
  for index, dwell in taught {
    start = wrap_angle(dwell.start_angle) else fail :bad_dwell(index)
    end = wrap_angle(dwell.end_angle) else fail :bad_dwell(index)
    position = Millimeters.of(dwell.position) else fail :bad_dwell(index)
    if are_one(start, end) { fail :bad_dwell(index) }
    dwells.push(CheckedDwell { index, start, end, position })
  }

  dwells.sort_by(dwell => dwell.start)
  check_overlaps(dwells)
  dwells
}

// A dwell that reaches any other has to reach the start of the next one first.
fn check_overlaps(dwells: [CheckedDwell]) fails Refusal {
  if dwells.size == 1 { return }

  for i, dwell in dwells {
    next = dwells.get(i + 1) else dwells[0]
    if dwell.covers(next.start) {
      fail :overlapping_dwells(Overlap {
        first_index: min(dwell.index, next.index),
        second_index: max(dwell.index, next.index),
      })
    }
  }
}
