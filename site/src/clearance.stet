// How near the lift comes to the walls, and at which landing.
import ./geometry { Block, Point, Tenths, tenths }
import ./lift { Layout }
import ./survey { Landing, Side, Span, Survey, Wall }

// Whether a point is at least `room` millimeters inside a wall. This is what clearance means, and
// it's multiplied out so that nothing is rounded.
pub spec fn is_clear(x: Int, y: Int, side: Side, wall: Wall, span: Int, room: Int) -> Bool {
  wall_here = wall.at_1 * (10 * span - x) + wall.at_2 * x
  match side {
    :left => x - 10 * room >= -10 * wall.at_1
    :right => x + 10 * room <= 10 * (span + wall.at_2)
    :front => (y - 10 * room) * span >= -wall_here
    :back => (y + 10 * room) * span <= wall_here
  }
}

// A wall is straight, so a block is clear of it if all four corners are.
pub spec fn is_block_clear(block: Block, side: Side, wall: Wall, span: Int, room: Int) -> Bool {
  is_clear(block.left, block.front, side, wall, span, room)
    and is_clear(block.right, block.front, side, wall, span, room)
    and is_clear(block.left, block.back, side, wall, span, room)
    and is_clear(block.right, block.back, side, wall, span, room)
}

// The whole millimeters between a point and a wall. It's rounded down, so it never flatters.
pub fn gap_at(point: Point, side: Side, wall: Wall, span: Span) -> Int {
  claim every room: Int {
    (room <= result) == is_clear(point.x, point.y, side, wall, span, room)
  }

  reach = tenths(wall.at_1) + ((wall.at_2 - wall.at_1) * point.x).floor_div(span)
  gap: Tenths = match side {
    :left => tenths(wall.at_1) + point.x
    :right => tenths(span + wall.at_2) - point.x
    :front => reach + point.y
    :back => reach - point.y
  }

  gap.floor_div(10)
}

// The point of the lift that's nearest to a wall, and its gap in millimeters.
pub data Pinch { point: Point, gap: Int }

fn block_pinch(block: Block, side: Side, wall: Wall, span: Span) -> Pinch {
  claim every room: Int {
    (room <= result.gap) == is_block_clear(block, side, wall, span, room)
  }

  // A slanting wall is nearest at the end that has the smaller reading.
  near_end = if wall.at_1 <= wall.at_2 { block.left } else { block.right }
  middle = (block.front + block.back) / 2
  point = match side {
    :left => Point { x: block.left, y: middle }
    :right => Point { x: block.right, y: middle }
    :front => Point { x: near_end, y: block.front }
    :back => Point { x: near_end, y: block.back }
  }

  Pinch { point, gap: gap_at(point, side, wall, span) }
}

pub fn pinch(layout: Layout, side: Side, wall: Wall, span: Span) -> Pinch {
  // The lift has that much room, and not a millimeter more.
  claim every room: Int {
    (room <= result.gap)
      == every block in layout.blocks() { is_block_clear(block, side, wall, span, room) }
  }

  pinches = layout.blocks().map(block => block_pinch(block, side, wall, span))
  pinches.min_by(it => it.gap) else panic("every lift has a car")
}

// It's none if that wall hasn't been measured.
pub fn gap_on(landing: Landing, side: Side, layout: Layout, span: Span) -> Int? {
  claim (result is none) == (landing.wall(side) is none)
  claim if result is some(gap) and landing.wall(side) is some(wall) {
    every room: Int {
      (room <= gap)
        == every block in layout.blocks() { is_block_clear(block, side, wall, span, room) }
    }
  }

  pinch(layout, side, try landing.wall(side), span).gap
}

// The least gap on one side of the shaft, and every landing that has it.
pub data Tightest { gap: Int, landings: List<Landing> }

pub fn tightest(survey: Survey, layout: Layout, side: Side) -> Tightest? {
  claim (result is none) == every landing in survey.landings { landing.wall(side) is none }
  claim if result is some(worst) {
    not worst.landings.is_empty()
      and worst.landings
        == survey.landings.filter(it => gap_on(it, side, layout, survey.span) == worst.gap)
  }

  claim every landing in survey.landings {
    if result is some(worst) and gap_on(landing, side, layout, survey.span) is some(gap) {
      worst.gap <= gap
    }
  }

  least = try survey.landings.filter_map(it => gap_on(it, side, layout, survey.span)).min()
  Tightest {
    gap: least,
    landings: survey.landings.filter(it => gap_on(it, side, layout, survey.span) == least),
  }
}

// The harm: no part of a block is nearer to a wall than its corners have been found to be.
pub proof fn corners_are_nearest(
  block: Block,
  point: Point,
  side: Side,
  wall: Wall,
  span: Span,
  room: Int,
) {
  require block.left <= point.x <= block.right and block.front <= point.y <= block.back
  require is_block_clear(block, side, wall, span, room)

  claim is_clear(point.x, point.y, side, wall, span, room)
}
