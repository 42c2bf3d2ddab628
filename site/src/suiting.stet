// What it means for a position to suit the walls, and how a move changes that. It's only here for
// the proof of centering, and none of it runs.
import ./clearance { gap_on, is_block_clear, pinch }
import ./geometry { Block }
import ./lift { Layout, Lift, Position }
import ./reach { Reach, reach_on }
import ./survey { Landing, Side, Span, Survey, Wall }
import ./verdict { has_room, is_in_reach }

// Whether a position keeps every least clearance and limit, at each wall that has been measured.
pub spec fn suits_every_wall(survey: Survey, lift: Lift, position: Position) -> Bool {
  layout = Layout { lift, position }
  every landing in survey.landings {
    has_room(landing, layout, survey.span) and is_in_reach(landing, layout, survey.span)
  }
}

pub spec fn is_side_measured(survey: Survey, side: Side) -> Bool {
  any landing in survey.landings { landing.wall(side, survey.span) is not none }
}

// These three say how one side would be if the lift were `mm` further from it.
pub spec fn suits(survey: Survey, layout: Layout, side: Side, mm: Int) -> Bool {
  keeps_room(survey, layout, side, mm) and keeps_reach(survey, layout, side, mm)
}

pub spec fn keeps_room(survey: Survey, layout: Layout, side: Side, mm: Int) -> Bool {
  every landing in survey.landings {
    if gap_on(landing, side, layout, survey.span) is some(gap) {
      gap + mm >= layout.lift.room_needed(side)
    }
  }
}

pub spec fn keeps_reach(survey: Survey, layout: Layout, side: Side, mm: Int) -> Bool {
  every landing in survey.landings {
    if reach_on(landing, side, layout, survey.span) is some(length)
        and layout.lift.limit(side) is some(most) {
      length + mm <= most
    }
  }
}

// How much further a move takes the lift from one side. It's none if that depends on the slant.
pub spec fn moved_from(side: Side, from: Position, to: Position) -> Int? {
  match side {
    :left => to.across - from.across
    :right => from.across - to.across
    :front if to.across == from.across => to.back - from.back
    :back if to.across == from.across => from.back - to.back
    else => none
  }
}

pub proof fn sides_make_the_whole(survey: Survey, lift: Lift, position: Position) {
  claim suits_every_wall(survey, lift, position)
    == every side: Side { suits(survey, Layout { lift, position }, side, 0) }
}

pub proof fn moving_adds_to_each_side(survey: Survey, layout: Layout, position: Position) {
  spec moved = Layout { ..layout, position }
  claim every side: Side {
    if moved_from(side, layout.position, position) is some(mm) {
      suits(survey, moved, side, 0) == suits(survey, layout, side, mm)
    }
  }

  prove every landing in survey.landings {
    every side: Side {
      if moved_from(side, layout.position, position) is some(mm) {
        is_more_by(
          gap_on(landing, side, moved, survey.span),
          gap_on(landing, side, layout, survey.span),
          mm,
        )
          and is_more_by(
            reach_on(landing, side, moved, survey.span),
            reach_on(landing, side, layout, survey.span),
            mm,
          )
      }
    }
  } by {
    moving_adds_to_each_figure(landing, survey.span, side, layout, position)
  }
}

spec fn is_more_by(now: Int?, was: Int?, mm: Int) -> Bool {
  if was is some(from) { now is some(to) and to == from + mm } else { now is none }
}

proof fn moving_adds_to_each_figure(
  landing: Landing,
  span: Span?,
  side: Side,
  layout: Layout,
  position: Position,
) {
  spec moved = Layout { ..layout, position }
  claim if moved_from(side, layout.position, position) is some(mm) {
    is_more_by(gap_on(landing, side, moved, span), gap_on(landing, side, layout, span), mm)
  }

  claim if moved_from(side, layout.position, position) is some(mm) {
    is_more_by(reach_on(landing, side, moved, span), reach_on(landing, side, layout, span), mm)
  }

  mm = moved_from(side, layout.position, position) else return
  wall = landing.wall(side, span) else return
  moving_adds_to_a_gap(layout, position, wall, mm)
  prove every kind: Reach {
    if kind.side == side {
      is_more_by(kind.length_at(landing, moved, span), kind.length_at(landing, layout, span), mm)
    }
  } by {
    moving_adds_to_a_reach(kind, landing, span, layout, position)
  }
}

spec fn is_further_by(wall: Wall, right: Int, back: Int, amount: Int) -> Bool {
  match wall {
    :left(_) => right == amount
    :right(_, _) => right == -amount
    :front(_, _, _) => right == 0 and back == amount
    :back(_, _, _) => right == 0 and back == -amount
  }
}

proof fn moving_adds_to_a_gap(layout: Layout, position: Position, wall: Wall, mm: Int) {
  require is_further_by(
    wall,
    position.across - layout.position.across,
    position.back - layout.position.back,
    mm,
  )

  spec moved = Layout { ..layout, position }
  claim pinch(moved, wall).gap == pinch(layout, wall).gap + mm

  (before, after) = (layout.blocks(), moved.blocks())
  (was, now) = (pinch(layout, wall).gap, pinch(moved, wall).gap)
  prove every i in 0..before.size { is_block_clear(after[i], wall, was + mm) } by {
    moving_a_block(before[i], after[i], wall, was, mm)
  }

  prove every i in 0..before.size { is_block_clear(before[i], wall, now - mm) } by {
    moving_a_block(after[i], before[i], wall, now, -mm)
  }
}

proof fn moving_a_block(from: Block, to: Block, wall: Wall, room: Int, mm: Int) {
  require is_further_by(wall, to.left - from.left, to.front - from.front, 10 * mm)
  require is_further_by(wall, to.right - from.right, to.back - from.back, 10 * mm)
  require is_block_clear(from, wall, room)

  claim is_block_clear(to, wall, room + mm)
}

proof fn moving_adds_to_a_reach(
  kind: Reach,
  landing: Landing,
  span: Span?,
  layout: Layout,
  position: Position,
) {
  spec moved = Layout { ..layout, position }
  claim if moved_from(kind.side, layout.position, position) is some(mm) {
    is_more_by(kind.length_at(landing, moved, span), kind.length_at(landing, layout, span), mm)
  }
}
