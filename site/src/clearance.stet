// How near the lift comes to the walls, and at which landing.
import ./geometry { Block, Point }
import ./lift { Layout }
import ./survey { Landing, Side, Span, Survey, Wall }
import ./wall_distance { distance_to_wall }

// Whether a point is at least `room` millimeters inside a wall. This is what clearance means, and
// it's multiplied out so that nothing is rounded.
pub spec fn is_clear(x: Int, y: Int, wall: Wall, room: Int) -> Bool {
  match wall {
    :left(at_1) => x - 10 * room >= -10 * at_1
    :right(at_2, span) => x + 10 * room <= 10 * (span + at_2)
    :front(at_1, at_2, span) => (y - 10 * room) * span >= -(at_1 * (10 * span - x) + at_2 * x)
    :back(at_1, at_2, span) => (y + 10 * room) * span <= at_1 * (10 * span - x) + at_2 * x
  }
}

// A wall is straight, so a block is clear of it if all four corners are.
pub spec fn is_block_clear(block: Block, wall: Wall, room: Int) -> Bool {
  is_clear(block.left, block.front, wall, room)
    and is_clear(block.right, block.front, wall, room)
    and is_clear(block.left, block.back, wall, room)
    and is_clear(block.right, block.back, wall, room)
}

// The point of the lift that's nearest to a wall, and its gap in millimeters.
pub data Pinch { point: Point, gap: Int }

fn block_pinch(block: Block, wall: Wall) -> Pinch {
  claim every room: Int { (room <= result.gap) == is_block_clear(block, wall, room) }

  // A slanting wall is nearest at the end that has the smaller reading.
  middle = (block.front + block.back) / 2
  point = match wall {
    :left(_) => Point { x: block.left, y: middle }
    :right(_, _) => Point { x: block.right, y: middle }
    :front(at_1, at_2, _) => Point {
      x: if at_1 <= at_2 { block.left } else { block.right },
      y: block.front,
    }
    :back(at_1, at_2, _) => Point {
      x: if at_1 <= at_2 { block.left } else { block.right },
      y: block.back,
    }
  }

  Pinch { point, gap: distance_to_wall(point, wall, :down) }
}

pub fn pinch(layout: Layout, wall: Wall) -> Pinch {
  // The lift has that much room, and not a millimeter more.
  claim every room: Int {
    (room <= result.gap) == every block in layout.blocks() { is_block_clear(block, wall, room) }
  }

  pinches = layout.blocks().map(block => block_pinch(block, wall))
  pinches.min_by(it => it.gap) else panic("every lift has a car")
}

// It's none if that wall hasn't been measured.
pub fn gap_on(landing: Landing, side: Side, layout: Layout, span: Span?) -> Int? {
  claim (result is none) == (landing.wall(side, span) is none)
  claim if result is some(gap) and landing.wall(side, span) is some(wall) {
    every room: Int {
      (room <= gap) == every block in layout.blocks() { is_block_clear(block, wall, room) }
    }
  }

  pinch(layout, try landing.wall(side, span)).gap
}

// The least gap on one side of the shaft, and every landing that has it.
pub data Tightest { gap: Int, landings: List<Landing> }

pub fn tightest(survey: Survey, layout: Layout, side: Side) -> Tightest? {
  claim (result is none)
    == every landing in survey.landings { landing.wall(side, survey.span) is none }
  claim if result is some(worst) {
    not worst.landings.is_empty()
      and worst.landings
        == survey.landings.filter(it => gap_on(it, side, layout, survey.span) == worst.gap)
  }

  claim every landing in survey.landings {
    if result is some(worst) and gap_on(landing, side, layout, survey.span) is some(gap) {
      worst.gap <= gap
    }
  }

  least = try survey.landings.filter_map(it => gap_on(it, side, layout, survey.span)).min()
  Tightest {
    gap: least,
    landings: survey.landings.filter(it => gap_on(it, side, layout, survey.span) == least),
  }
}

// The harm: no part of a block is nearer to a wall than its corners have been found to be.
pub proof fn corners_are_nearest(block: Block, point: Point, wall: Wall, room: Int) {
  require block.left <= point.x <= block.right and block.front <= point.y <= block.back
  require is_block_clear(block, wall, room)

  claim is_clear(point.x, point.y, wall, room)
}
