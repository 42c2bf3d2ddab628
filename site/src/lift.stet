// The car, its rails and its counterweight, and the room that they take up in the plan.
import json { Json }
import ./geometry { Block, Tenths, half_of, tenths }
import ./survey { Side }

pub type Length = Int where 300 <= it <= 6000, "Enter 300 to 6000 mm."
pub type Gap = Int where 0 <= it <= 999, "Enter 0 to 999 mm."
pub type Thickness = Int where 50 <= it <= 999, "Enter 50 to 999 mm."
pub type RailSize = Int where 30 <= it <= 140, "Enter 30 to 140 mm."
pub type Standoff = Int where 5 <= it <= 100, "Enter 5 to 100 mm."
pub type Limit = Int where 0 <= it <= 9999, "Enter 0 to 9999 mm."
pub type Offset = Int where -20_000 <= it <= 20_000, "Stay within 20000 mm of T1."

// All sizes are in millimeters. A gauge is the distance between the tips of a pair of rails.
pub data Lift {
  car_width: Length,
  car_depth: Length,
  door_width: Length,
  gauge: Length,
  rail_setback: Length,   // From the car's sill to the line of its rails.
  rail_height: RailSize,  // From a rail's tip to the back of its foot.
  rail_foot: RailSize,
  wire_standoff: Standoff,  // From a rail's tip to its plumb wire.
  has_weight: Bool,
  weight_gauge: Length,
  weight_depth: Thickness,
  weight_gap: Gap,  // From the back of the car to the counterweight.
  side_room: Gap,
  front_room: Gap,
  back_room: Gap,
  // The greatest reach of the car rails' brackets, the landing sills and the counterweight's
  // brackets. Each is none if there's no limit.
  rail_limit: Limit? = none,
  sill_limit: Limit? = none,
  weight_limit: Limit? = none,
}

pub Lift is Json

// One of a lift's sizes, as she enters it.
pub type Setting =
  | car_width(Length)
  | car_depth(Length)
  | door_width(Length)
  | gauge(Length)
  | rail_setback(Length)
  | rail_height(RailSize)
  | rail_foot(RailSize)
  | wire_standoff(Standoff)
  | has_weight(Bool)
  | weight_gauge(Length)
  | weight_depth(Thickness)
  | weight_gap(Gap)
  | side_room(Gap)
  | front_room(Gap)
  | back_room(Gap)
  | rail_limit(Limit?)
  | sill_limit(Limit?)
  | weight_limit(Limit?)

pub fn Lift.set(edit self, setting: Setting) {
  match setting {
    :car_width(mm) => @car_width = mm
    :car_depth(mm) => @car_depth = mm
    :door_width(mm) => @door_width = mm
    :gauge(mm) => @gauge = mm
    :rail_setback(mm) => @rail_setback = mm
    :rail_height(mm) => @rail_height = mm
    :rail_foot(mm) => @rail_foot = mm
    :wire_standoff(mm) => @wire_standoff = mm
    :has_weight(has_one) => @has_weight = has_one
    :weight_gauge(mm) => @weight_gauge = mm
    :weight_depth(mm) => @weight_depth = mm
    :weight_gap(mm) => @weight_gap = mm
    :side_room(mm) => @side_room = mm
    :front_room(mm) => @front_room = mm
    :back_room(mm) => @back_room = mm
    :rail_limit(mm) => @rail_limit = mm
    :sill_limit(mm) => @sill_limit = mm
    :weight_limit(mm) => @weight_limit = mm
  }
}

// Where the middle of the car's sill is, in millimeters to the right of T1 and behind it.
pub data Position { across: Offset, back: Offset }
pub Position is Json

pub fn Position.nearest(across: Int, back: Int) -> Position {
  Position { across: across.clamp(-20_000, 20_000), back: back.clamp(-20_000, 20_000) }
}

// The least clearance that's allowed on a side.
pub fn Lift.room_needed(self, side: Side) -> Gap {
  claim if side == :left or side == :right { result == @side_room }
  claim if side == :front { result == @front_room }
  claim if side == :back { result == @back_room }

  match side {
    :left | :right => @side_room
    :front => @front_room
    :back => @back_room
  }
}

pub fn Lift.is_short_of_room(self, side: Side, gap: Int?) -> Bool {
  gap is some(mm) and mm < @room_needed(side)
}

// The longest reach that's allowed on a side, if there's a limit.
pub fn Lift.limit(self, side: Side) -> Limit? {
  claim if side == :left or side == :right { result == @rail_limit }
  claim if side == :front { result == @sill_limit }
  claim if side == :back { result == @weight_limit }

  match side {
    :left | :right => @rail_limit
    :front => @sill_limit
    :back => @weight_limit
  }
}

pub fn Lift.is_over_limit(self, side: Side, length: Int?) -> Bool {
  length is some(mm) and @limit(side) is some(most) and mm > most
}

// How many of the lift's parts are at a point, in tenths out from its center line and behind its
// sill. As with the walls, a rail counts as the whole rectangle around it.
pub spec fn parts_at(lift: Lift, x: Int, y: Int) -> Int {
  rails = 10 * lift.rail_setback
  weight = 10 * (lift.car_depth + lift.weight_gap) + 5 * lift.weight_depth
  [
    0 <= x < 5 * lift.car_width and 0 <= y < 10 * lift.car_depth,
    is_in_rail(lift, x - 5 * lift.gauge, y - rails),
    lift.has_weight
      and 0 <= x < 5 * lift.weight_gauge
      and -5 * lift.weight_depth <= y - weight < 5 * lift.weight_depth,
    lift.has_weight and is_in_rail(lift, x - 5 * lift.weight_gauge, y - weight),
  ].count(it => it)
}

pub spec fn is_in_rail(lift: Lift, past_tip: Int, behind: Int) -> Bool {
  0 <= past_tip < 10 * lift.rail_height and -5 * lift.rail_foot <= behind < 5 * lift.rail_foot
}

// A lift is the same on both sides, so only its right rails are tried.
pub fn Lift.hits_weight(self) -> Bool {
  claim if result {
    any x: Int {
      any y: Int { parts_at(self, x, y) > 1 }
    }
  }

  if not @has_weight { return false }
  layout = Layout { lift: self, position: Position { across: 0, back: 0 } }
  car_rail = Block { ..layout.rails_on(layout.rail_line(), @gauge), left: half_of(@gauge) }
  weight_rail = Block {
    ..layout.rails_on(layout.weight_line(), @weight_gauge),
    left: half_of(@weight_gauge),
  }

  // Where two parts overlap, both are at the front left corner of the overlap.
  prove if weight_rail.overlaps(layout.car()) {
    parts_at(self, weight_rail.left, weight_rail.front) > 1
  }

  prove every other in [weight_rail, layout.weight()] {
    if car_rail.overlaps(other) {
      parts_at(self, max(car_rail.left, other.left), max(car_rail.front, other.front)) > 1
    }
  }

  weight_rail.overlaps(layout.car())
    or car_rail.overlaps(weight_rail)
    or car_rail.overlaps(layout.weight())
}

// Sizes that can't be built together. They're reported and not refused, since she has to pass
// through them while she changes one size after another.
pub fn Lift.conflicts(self) -> List<Text> {
  claim result.is_empty()
    == (@door_width <= @car_width <= @gauge and @rail_setback <= @car_depth and not @hits_weight())

  // The harm: in a lift that's passed, no two parts are in the same place.
  claim if result.is_empty() {
    every x: Int {
      every y: Int { parts_at(self, x, y) <= 1 }
    }
  }

  var found = List<Text>()
  if @gauge < @car_width { found.push("The car is wider than its rail gauge") }
  if @door_width > @car_width { found.push("The door is wider than the car") }
  if @rail_setback > @car_depth { found.push("The rails are behind the car") }
  if @hits_weight() {
    found.push("The car and counterweight, or their rails, collide")
  }

  found
}

// A lift at one position in the shaft.
pub data Layout { lift: Lift, position: Position }

pub fn Layout.center_line(self) -> Tenths { tenths(@position.across) }
pub fn Layout.sill_line(self) -> Tenths { tenths(@position.back) }
pub fn Layout.rail_line(self) -> Tenths { @sill_line() + tenths(@lift.rail_setback) }

pub fn Layout.weight_line(self) -> Tenths {
  @sill_line() + tenths(@lift.car_depth + @lift.weight_gap) + half_of(@lift.weight_depth)
}

pub fn Layout.car(self) -> Block {
  @block_on(@sill_line() + half_of(@lift.car_depth), @lift.car_width, @lift.car_depth)
}

pub fn Layout.weight(self) -> Block {
  @block_on(@weight_line(), @lift.weight_gauge, @lift.weight_depth)
}

// Whether a block has its middle at x and y, and is these many millimeters wide and deep.
pub spec fn is_centered(block: Block, x: Int, y: Int, width: Int, depth: Int) -> Bool {
  block.left + block.right == 2 * x
    and block.front + block.back == 2 * y
    and block.right - block.left == 10 * width
    and block.back - block.front == 10 * depth
}

// Everything that has to clear the walls. A pair of rails is one block, from foot to foot.
pub fn Layout.blocks(self) -> List<Block> {
  // Each part is where she put it, at the size that she entered.
  spec across = 10 * @position.across
  spec sill = 10 * @position.back
  spec car = sill + 5 * @lift.car_depth
  spec rails = sill + 10 * @lift.rail_setback
  spec weight = sill + 10 * (@lift.car_depth + @lift.weight_gap) + 5 * @lift.weight_depth
  spec both_rails = 2 * @lift.rail_height
  claim result.size == if @lift.has_weight { 4 } else { 2 }
  claim is_centered(result[0], across, car, @lift.car_width, @lift.car_depth)
  claim is_centered(result[1], across, rails, @lift.gauge + both_rails, @lift.rail_foot)
  claim if @lift.has_weight {
    is_centered(result[2], across, weight, @lift.weight_gauge, @lift.weight_depth)
      and is_centered(result[3], across, weight, @lift.weight_gauge + both_rails, @lift.rail_foot)
  }

  car_rails = @rails_on(@rail_line(), @lift.gauge)
  if not @lift.has_weight { return [@car(), car_rails] }
  [@car(), car_rails, @weight(), @rails_on(@weight_line(), @lift.weight_gauge)]
}

fn Layout.rails_on(self, line: Tenths, gauge: Length) -> Block {
  @block_on(line, gauge + 2 * @lift.rail_height, @lift.rail_foot)
}

fn Layout.block_on(self, line: Tenths, width: Int, depth: Int) -> Block {
  Block {
    left: @center_line() - half_of(width),
    right: @center_line() + half_of(width),
    front: line - half_of(depth),
    back: line + half_of(depth),
  }
}
