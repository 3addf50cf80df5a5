// A plain model of the rules for dwells, on a shaft with 72 marks. It calls none of the library's
// code, and walks from mark to mark, so it's exact.

import random

pub const marks = 72
pub const degrees_per_mark = 5.0

pub data DialPoint { mark: Int, position: Int }
pub data DialDwell { start: Int, end: Int, position: Int }
pub data Dial { points: List<DialPoint>, dwells: List<DialDwell> }

// Returns up to four dwells and five points. They have few positions, so that many are equal.
pub fn Dial.drawn(seed: Int) -> Dial {
  var rng = random.new(seed), dial = Dial { points: [], dwells: [] }
  longest = [6, 20, marks][rng.below(3)]
  for _ in 0..rng.between(1, 4) {
    start = rng.below(marks)
    end = (start + rng.below(longest)) % marks
    dial.dwells.push(DialDwell { start, end, position: 40 * rng.below(4) })
  }

  for _ in 0..rng.below(6) {
    dial.points.push(DialPoint { mark: rng.below(marks), position: 20 * rng.below(7) })
  }

  dial
}

pub fn DialDwell.covers(self, mark: Int) -> Bool {
  (mark - @start).floor_mod(marks) <= (@end - @start).floor_mod(marks)
}

pub fn Dial.overlap(self, first: Int, second: Int) -> Bool {
  first < second
    and all_marks().any(mark => @dwells[first].covers(mark) and @dwells[second].covers(mark))
}

pub fn Dial.has_overlap(self) -> Bool {
  indexes = List.filled_by(@dwells.size, i => i)
  indexes.any(first => indexes.any(second => @overlap(first, second)))
}

pub fn Dial.has_conflict_at(self, mark: Int) -> Bool {
  positions = @positions_at(mark)
  positions.any(position => position != positions[0])
}

pub fn Dial.positions_at(self, mark: Int) -> List<Int> {
  @points.filter(point => point.mark == mark).map(point => point.position)
    + @dwells.filter(dwell => dwell.covers(mark)).map(dwell => dwell.position)
}

// Returns each pair of neighbors. The second of the last pair is on the next revolution.
pub fn Dial.neighbors(self) -> List<(Int, Int)> {
  taught = all_marks().filter(mark => {
    if @dwells.first_where(dwell => dwell.covers(mark)) is some(dwell) {
      mark == dwell.start or mark == dwell.end
    } else {
      @points.any(point => point.mark == mark)
    }
  })

  List.filled_by(taught.size, i => (taught[i], taught.get(i + 1) else taught[0] + marks))
}

// Returns true if a mark is in a dwell, or has only that dwell's position between the two.
pub fn Dial.dwells_at(self, mark: Int) -> Bool {
  position = @positions_at(mark)[0]
  for way in [1, -1] {
    for step in 0..marks {
      other = (mark + way * step).floor_mod(marks)
      if @positions_at(other).any(taught => taught != position) { break }
      if @dwells.any(dwell => dwell.covers(other)) { return true }
    }
  }

  false
}

pub fn all_marks() -> List<Int> { List.filled_by(marks, mark => mark) }
