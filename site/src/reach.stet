// How far the brackets and sills have to reach to meet the walls, and at which landing.
import ./geometry { Point, half_of, tenths }
import ./lift { Layout, Lift }
import ./survey { Landing, Side, Span, Survey, Wall }
import ./wall_distance { distance_to_wall }
import ./wires { Pair, behind_sill, out_from_center }

pub table Reach | label: Str         | side: Side {
  left_rail     | "Left rail"        | :left
  right_rail    | "Right rail"       | :right
  sill_1        | "Sill D1"          | :front
  sill_2        | "Sill D2"          | :front
  weight_1      | "Counterweight W1" | :back
  weight_2      | "Counterweight W2" | :back
}

pub fn Reach.applies_to(self, lift: Lift) -> Bool {
  claim result == (lift.has_weight or self is not :weight_1 | :weight_2)

  lift.has_weight or @side != :back
}

// Whether a wall is at most `length` millimeters out from a point. This is what a reach means, and
// it's multiplied out so that nothing is rounded.
pub spec fn is_within(x: Int, y: Int, wall: Wall, length: Int) -> Bool {
  match wall {
    :left(at_1) => x - 10 * length <= -10 * at_1
    :right(at_2, span) => x + 10 * length >= 10 * (span + at_2)
    :front(at_1, at_2, span) => (y - 10 * length) * span <= -(at_1 * (10 * span - x) + at_2 * x)
    :back(at_1, at_2, span) => (y + 10 * length) * span >= at_1 * (10 * span - x) + at_2 * x
  }
}

// Whether a bracket or a sill of this length meets a wall, from nothing but her figures.
pub spec fn is_long_enough(reach: Reach, layout: Layout, wall: Wall, length: Int) -> Bool {
  lift = layout.lift
  foot = 5 * lift.gauge + 10 * lift.rail_height
  (out, behind) = match reach {
    :left_rail => (-foot, behind_sill(:car, lift))
    :right_rail => (foot, behind_sill(:car, lift))
    :sill_1 => (-out_from_center(:door, lift), 0)
    :sill_2 => (out_from_center(:door, lift), 0)
    :weight_1 => (-out_from_center(:weight, lift), behind_sill(:weight, lift))
    :weight_2 => (out_from_center(:weight, lift), behind_sill(:weight, lift))
  }

  is_within(10 * layout.position.across + out, 10 * layout.position.back + behind, wall, length)
}

fn Reach.start(self, layout: Layout) -> Point {
  to_foot = half_of(layout.lift.gauge) + tenths(layout.lift.rail_height)
  match self {
    :left_rail => Point { x: layout.center_line() - to_foot, y: layout.rail_line() }
    :right_rail => Point { x: layout.center_line() + to_foot, y: layout.rail_line() }
    :sill_1 => Pair.door.wires(layout).0.point
    :sill_2 => Pair.door.wires(layout).1.point
    :weight_1 => Pair.weight.wires(layout).0.point
    :weight_2 => Pair.weight.wires(layout).1.point
  }
}

pub fn Reach.length_at(self, landing: Landing, layout: Layout, span: Span?) -> Int? {
  claim (result is none) == (not @applies_to(layout.lift) or landing.wall(@side, span) is none)

  // One of that length meets the wall, and one that's a millimeter shorter doesn't.
  claim if result is some(needed) and landing.wall(@side, span) is some(wall) {
    every length: Int {
      (needed <= length) == is_long_enough(self, layout, wall, length)
    }
  }

  if not @applies_to(layout.lift) { return none }
  distance_to_wall(@start(layout), try landing.wall(@side, span), :up)
}

// The longest of a landing's reaches on one side.
pub fn reach_on(landing: Landing, side: Side, layout: Layout, span: Span?) -> Int? {
  claim if result is not none {
    any reach: Reach {
      reach.side == side and reach.length_at(landing, layout, span) == result
    }
  }

  claim every reach: Reach {
    if reach.side == side and reach.length_at(landing, layout, span) is some(length) {
      result is some(most) and length <= most
    }
  }

  Reach.all
    .filter(it => it.side == side)
    .filter_map(it => it.length_at(landing, layout, span))
    .max()
}

// The longest reach on one side of the shaft, and every landing that has it.
pub data Longest { length: Int, landings: List<Landing> }

pub fn longest(survey: Survey, layout: Layout, side: Side) -> Longest? {
  claim (result is none)
    == every landing in survey.landings { reach_on(landing, side, layout, survey.span) is none }
  claim if result is some(worst) {
    not worst.landings.is_empty()
      and worst.landings
        == survey.landings.filter(it => reach_on(it, side, layout, survey.span) == worst.length)
  }

  claim every landing in survey.landings {
    if result is some(worst) and reach_on(landing, side, layout, survey.span) is some(length) {
      length <= worst.length
    }
  }

  most = try survey.landings.filter_map(it => reach_on(it, side, layout, survey.span)).max()
  Longest {
    length: most,
    landings: survey.landings.filter(it => reach_on(it, side, layout, survey.span) == most),
  }
}
