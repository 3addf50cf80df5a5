// What it means for the arm to stand still, and why a flat piece does. This is only for claims.

import ./curve { Curve, knots_rise }
import ./dwells { are_neighbors, is_on_arc }
import ./piece { Piece }
import ./points { CheckedPoint }
import ./units { Angle }

// Returns true if the curve is exactly still at every angle from one to the other, and at both.
pub spec fn stands_still(curve: Curve, from: F64, to: F64, position: F64) -> Bool {
  opaque
  every angle: Angle {
    if is_on_arc(angle, from, to) { curve.pose_at(angle).is_still_at(position) }
  }
}

// Returns true if `cut` is the same curve with more knots.
spec fn is_cut_from(cut: Curve, curve: Curve) -> Bool {
  identical(cut.knots[0], curve.knots[0])
    and (every knot in curve.knots { cut.knots.has(knot) })
    and every i in 0..cut.knots.size { curve.has_part(cut.piece(i)) }
}

proof fn rest_is_still(curve: Curve, cut: Curve, from: Angle, to: Angle, position: F64) {
  require is_cut_from(cut, curve), curve.has_rest(from, to, position), from != to

  claim stands_still(cut, from, to, position)

  prove every i in 0..curve.knots.size {
    if curve.rests_after(i, from, to, position) { stands_still(cut, from, to, position) }
  } by {
    prove every angle: Angle {
      if is_on_arc(angle, from, to) { cut.pose_at(angle).is_still_at(position) }
    } by {
      angle_is_still(curve, cut, i, from, to, position, angle)
    }
  }
}

proof fn angle_is_still(
  curve: Curve,
  cut: Curve,
  index: Size,
  from: Angle,
  to: Angle,
  position: F64,
  angle: Angle,
) {
  require is_cut_from(cut, curve),
    index < curve.knots.size,
    curve.rests_after(index, from, to, position)
  require from != to, is_on_arc(angle, from, to)

  claim cut.pose_at(angle).is_still_at(position)

  spec first = curve.knots[0].angle
  spec unwrapped = if angle < first { angle + 360.0 } else { angle }
  knots_rise(curve.knots)
  if angle == to {
    prove cut.knots.has(curve.knots[if index + 1 == curve.knots.size { 0 } else { index + 1 }])
  } else if unwrapped < first + 360.0 {
    spec part_index = covering_piece(cut, unwrapped)
    prove curve.piece(index).covers(unwrapped)
    part_is_still(curve, index, cut.piece(part_index), unwrapped, position)
    flat_piece_is_still(cut.piece(part_index), unwrapped, position)
  } else {
    prove angle < first and index + 1 == curve.knots.size
  }
}

spec fn covering_piece(curve: Curve, unwrapped: F64) -> Size {
  require curve.knots[0].angle <= unwrapped < curve.knots[0].angle + 360.0

  claim result < curve.knots.size and curve.piece(result).covers(unwrapped)

  curve.knots.find_last_where(knot => knot.angle <= unwrapped) else 0
}

spec fn is_flat(piece: Piece, position: F64) -> Bool {
  piece.start.pose.is_still_at(position) and piece.end.pose.is_still_at(position)
}

// A part of the curve that shares an angle with a flat piece was cut from that piece.
proof fn part_is_still(curve: Curve, index: Size, cut: Piece, angle: F64, position: F64) {
  require index < curve.knots.size, is_flat(curve.piece(index), position), curve.has_part(cut)
  require curve.piece(index).covers(angle), cut.covers(angle)

  claim is_flat(cut, position)

  spec piece = curve.piece(index)
  knots_rise(curve.knots)

  prove piece.has_on_it(cut.start) and piece.has_on_it(cut.end)
  flat_piece_is_still(piece, cut.start.angle, position)
  flat_piece_is_still(piece, cut.end.angle, position)
}

proof fn flat_piece_is_still(piece: Piece, angle: F64, position: F64) {
  require is_flat(piece, position), piece.start.angle <= angle <= piece.end.angle

  claim piece.pose_at(angle).is_still_at(position)

  prove piece.position_controls().all(control => control == position)
  prove piece.slope_controls().all(control => control == 0.0)
}

// Returns true if the curve is still between any two places in a row that are at one position.
pub spec fn rests_among(curve: Curve, places: [CheckedPoint]) -> Bool {
  opaque
  every start: Angle, end: Angle, position: F64 {
    if are_neighbors(start, end, position, places) { stands_still(curve, start, end, position) }
  }
}

pub proof fn cuts_rest(curve: Curve, cut: Curve, places: [CheckedPoint]) {
  require is_cut_from(cut, curve)
  require every i, place in places {
    next = places[if i + 1 == places.size { 0 } else { i + 1 }]
    if place.position == next.position { curve.has_rest(place.angle, next.angle, place.position) }
  }

  claim rests_among(cut, places)

  prove every start: Angle, end: Angle, position: F64 {
    if are_neighbors(start, end, position, places) { stands_still(cut, start, end, position) }
  } by {
    rest_is_still(curve, cut, start, end, position)
  }
}

pub proof fn neighbors_rest(
  curve: Curve,
  places: [CheckedPoint],
  start: Angle,
  end: Angle,
  position: F64,
) {
  require rests_among(curve, places), are_neighbors(start, end, position, places)
  claim stands_still(curve, start, end, position)
}
