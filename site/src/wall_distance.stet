// How far a point is from a wall, square to the car. Clearances and reaches are both this distance,
// and differ only in which way they round it.
import ./clearance { is_clear }
import ./geometry { Point, Tenths, tenths }
import ./reach { is_within }
import ./survey { Reading, Span, Wall }

pub type Rounding = down | up

// It's in whole millimeters, and is negative for a point that's beyond the wall. It's inline, so
// that centering's inner loop doesn't choose between the roundings.
pub inline fn distance_to_wall(point: Point, wall: Wall, rounding: Rounding) -> Int {
  // A clearance is rounded down, so it never flatters.
  claim if rounding == :down {
    every room: Int { (room <= result) == is_clear(point.x, point.y, wall, room) }
  }

  // A reach is rounded up, so it never falls short.
  claim if rounding == :up {
    every length: Int {
      (result <= length) == is_within(point.x, point.y, wall, length)
    }
  }

  apart: Tenths = match wall {
    :left(at_1) => tenths(at_1) + point.x
    :right(at_2, span) => tenths(span + at_2) - point.x
    :front(at_1, at_2, span) => wall_at(point.x, at_1, at_2, span, rounding) + point.y
    :back(at_1, at_2, span) => wall_at(point.x, at_1, at_2, span, rounding) - point.y
  }

  if rounding == :down { apart.floor_div(10) } else { apart.ceil_div(10) }
}

// How far a front or back wall stands from the line through T1 and T2.
inline fn wall_at(
  x: Tenths,
  at_1: Reading,
  at_2: Reading,
  span: Span,
  rounding: Rounding,
) -> Tenths {
  slant = (at_2 - at_1) * x
  tenths(at_1) + if rounding == :down { slant.floor_div(span) } else { slant.ceil_div(span) }
}
