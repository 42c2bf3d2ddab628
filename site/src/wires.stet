// The plumb wires that the template hangs. They come in pairs, one each side of the center line.
import ./clearance { is_block_clear, is_clear }
import ./geometry { Block, Point, Tenths, half_of, tenths }
import ./lift { Layout, Lift }
import ./reach { is_long_enough, is_within }
import ./survey { Span, Wall }

pub table Pair | letter: Str | title: Str {
  door         | "D"         | "Sill"
  car          | "R"         | "Car rail"
  weight       | "W"         | "Counterweight"
}

pub data Wire { key name: Text, point: Point }

pub fn pairs(lift: Lift) -> List<Pair> {
  claim every pair: Pair {
    result.count_of(pair) == if pair == :weight and not lift.has_weight { 0 } else { 1 }
  }

  if lift.has_weight { [:door, :car, :weight] } else { [:door, :car] }
}

pub fn Pair.line_name(self) -> Text { "{@letter}1–{@letter}2" }

pub fn Pair.line(self, layout: Layout) -> Tenths {
  match self {
    :door => layout.sill_line()
    :car => layout.rail_line()
    :weight => layout.weight_line()
  }
}

// The millimeters between the tips of this pair's rails, if it has rails.
pub fn Pair.gauge(self, lift: Lift) -> Int? {
  match self {
    :door => none
    :car => lift.gauge
    :weight => lift.weight_gauge
  }
}

// Where a pair of wires has to hang, from nothing but the figures that she entered. These are the
// tenths to each wire from the car's center line, and from its sill.
pub spec fn out_from_center(pair: Pair, lift: Lift) -> Int {
  match pair {
    :door => 5 * lift.door_width
    :car => 5 * lift.gauge - 10 * lift.wire_standoff
    :weight => 5 * lift.weight_gauge - 10 * lift.wire_standoff
  }
}

pub spec fn behind_sill(pair: Pair, lift: Lift) -> Int {
  match pair {
    :door => 0
    :car => 10 * lift.rail_setback
    :weight => 10 * (lift.car_depth + lift.weight_gap) + 5 * lift.weight_depth
  }
}

// A rail's wire stands off from its tip, so that the rail can go in without touching it. The door
// wires mark the two sides of the opening, at the edge of the car's sill.
pub fn Pair.wires(self, layout: Layout) -> (Wire, Wire) {
  spec center = 10 * layout.position.across
  spec line = 10 * layout.position.back + behind_sill(self, layout.lift)
  claim result.0.point.x == center - out_from_center(self, layout.lift) and result.0.point.y == line
  claim result.1.point.x == center + out_from_center(self, layout.lift) and result.1.point.y == line
  claim result.0.name == "{@letter}1" and result.1.name == "{@letter}2"

  // The harm: no sizes make the two wires meet, or change sides.
  claim result.0.point.x < result.1.point.x

  lift = layout.lift
  apart = if @gauge(lift) is some(gauge) { gauge - 2 * lift.wire_standoff } else { lift.door_width }
  (x, y) = (layout.center_line(), @line(layout))
  (
    Wire { name: "{@letter}1", point: Point { x: x - half_of(apart), y } },
    Wire { name: "{@letter}2", point: Point { x: x + half_of(apart), y } },
  )
}

// The harm: rails that are set by these wires stand just where their clearance was worked out.
pub proof fn rails_stand_where_they_were_judged(layout: Layout) {
  claim is_set_by(layout.blocks()[1], Pair.car.wires(layout), layout.lift)
  claim if layout.lift.has_weight {
    is_set_by(layout.blocks()[3], Pair.weight.wires(layout), layout.lift)
  }
}

pub spec fn is_set_by(rails: Block, wires: (Wire, Wire), lift: Lift) -> Bool {
  (left, right) = (wires.0.point, wires.1.point)
  wire_to_foot = 10 * (lift.wire_standoff + lift.rail_height)
  rails.left == left.x - wire_to_foot
    and rails.right == right.x + wire_to_foot
    and rails.front == left.y - 5 * lift.rail_foot
    and rails.back == right.y + 5 * lift.rail_foot
}

// The millimeters that she has to find from R1 and R2 to the side walls.
pub fn least_wire_to_wall(lift: Lift) -> Int {
  lift.wire_standoff + lift.rail_height + lift.side_room
}

// The harm: wherever a side wall really stands, her check never passes a rail that lacks its least
// clearance, and never fails one that has it.
pub proof fn wire_check_finds_a_tight_rail(layout: Layout, wall: Wall) {
  spec r1 = Pair.car.wires(layout).0.point
  spec r2 = Pair.car.wires(layout).1.point
  spec least = least_wire_to_wall(layout.lift)
  spec has_room = is_block_clear(layout.blocks()[1], wall, layout.lift.side_room)
  claim if wall is :left(_) { is_clear(r1.x, r1.y, wall, least) == has_room }
  claim if wall is :right(_, _) { is_clear(r2.x, r2.y, wall, least) == has_room }
}

// The most that she may find there, if the car rails' brackets have a limit.
pub fn most_wire_to_wall(lift: Lift) -> Int? {
  claim (result is none) == (lift.rail_limit is none)

  lift.wire_standoff + lift.rail_height + (try lift.rail_limit)
}

// The harm: wherever a side wall really stands, her check never passes a rail whose bracket can't
// reach it, and never fails one whose bracket can.
pub proof fn wire_check_finds_a_rail_out_of_reach(layout: Layout, wall: Wall) {
  spec r1 = Pair.car.wires(layout).0.point
  spec r2 = Pair.car.wires(layout).1.point
  claim if most_wire_to_wall(layout.lift) is some(most) and layout.lift.rail_limit is some(limit) {
    match wall {
      :left(_) =>
        is_within(r1.x, r1.y, wall, most) == is_long_enough(:left_rail, layout, wall, limit)
      :right(_, _) =>
        is_within(r2.x, r2.y, wall, most) == is_long_enough(:right_rail, layout, wall, limit)
      else => true
    }
  }
}

pub fn plumb_wires(layout: Layout) -> List<Wire> {
  var all = List<Wire>()
  for pair in pairs(layout.lift) {
    (left, right) = pair.wires(layout)
    all += [left, right]
  }

  all
}

// T2 has no place until T1 to T2 is measured.
pub fn trial_lines(span: Span?) -> List<Wire> {
  claim result.size == if span is none { 1 } else { 2 }
  claim result[0].name == "T1" and result[0].point.x == 0 and result[0].point.y == 0
  claim if span is some(apart) {
    result[1].name == "T2" and result[1].point.x == 10 * apart and result[1].point.y == 0
  }

  first = Wire { name: "T1", point: Point { x: 0, y: 0 } }
  measured = span else return [first]
  [first, Wire { name: "T2", point: Point { x: tenths(measured), y: 0 } }]
}
