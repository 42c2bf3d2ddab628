// Finds a position for the lift, so that she has somewhere to start from.
import ./clearance { tightest }
import ./lift { Layout, Lift, Position }
import ./reach { longest }
import ./suiting {
  is_side_measured, keeps_reach, keeps_room, moved_from, moving_adds_to_each_side,
  sides_make_the_whole, suits, suits_every_wall,
}
import ./survey { Landing, Side, Survey }

// The position that keeps every least clearance and limit, with as much to spare one way as the
// other. If there's no such position, the limits are ignored. It's none until each side has been
// measured at some landing.
pub fn best_position(survey: Survey, lift: Lift) -> Position? {
  claim (result is not none) == every side: Side { is_side_measured(survey, side) }

  // The harm: she's never left with a position that fails, when another would have worked.
  claim every other: Position {
    if result is some(best) and suits_every_wall(survey, lift, other) {
      suits_every_wall(survey, lift, best)
    }
  }

  if working_position(survey, lift) is some(found) { return found }
  unlimited = Lift { ..lift, rail_limit: none, sill_limit: none, weight_limit: none }
  if unlimited != lift and working_position(survey, unlimited) is some(found) { return found }

  across = (try leeway(survey, unlimited, 0, :left, :right)).middle()
  Position.nearest(across, (try leeway(survey, unlimited, across, :front, :back)).middle())
}

fn working_position(survey: Survey, lift: Lift) -> Position? {
  claim if result is some(found) { suits_every_wall(survey, lift, found) }
  claim if result is none and every side: Side { is_side_measured(survey, side) } {
    every other: Position { not suits_every_wall(survey, lift, other) }
  }

  prove every position: Position {
    suits_every_wall(survey, lift, position)
      == every side: Side { suits(survey, Layout { lift, position }, side, 0) }
  } by {
    sides_make_the_whole(survey, lift, position)
  }

  sideways = try leeway(survey, lift, 0, :left, :right)
  middle = sideways.middle()

  // The few landings that have ruled out one place usually rule out the next, so they go first.
  var suspects = Survey { span: survey.span, landings: [] }

  // Where the front or back walls slant, the lift may fit only to one side of the middle.
  for distance in 0..=sideways.most - middle {
    invariant suspects.span == survey.span
      and every it in suspects.landings { survey.landings.has(it) }
    invariant every other: Position {
      if middle - distance < other.across < middle + distance {
        not suits_every_wall(survey, lift, other)
      }
    }

    places = [middle + distance, middle - distance]
    for at, across in places {
      invariant suspects.span == survey.span
        and every it in suspects.landings { survey.landings.has(it) }
      invariant every other: Position {
        if places[..at].has(other.across) { not suits_every_wall(survey, lift, other) }
      }

      if not sideways.has(across) or rules_out(suspects, lift, across) { continue }
      depthways = try leeway(survey, lift, across, :front, :back)
      position = Position.nearest(across, depthways.middle())
      if depthways.has(position.back) { return position }
      for landing in worst_landings(survey, Layout { lift, position }) {
        if not suspects.landings.has(landing) { suspects.landings.push(landing) }
      }
    }
  }

  none
}

fn rules_out(survey: Survey, lift: Lift, across: Int) -> Bool {
  claim every position: Position {
    if result and position.across == across { not suits_every_wall(survey, lift, position) }
  }

  prove every position: Position {
    suits_every_wall(survey, lift, position)
      == every side: Side { suits(survey, Layout { lift, position }, side, 0) }
  } by {
    sides_make_the_whole(survey, lift, position)
  }

  leeway(survey, lift, across, :front, :back) is some(found) and found.least > found.most
}

// A landing that's nearest, and one that's furthest, at the front and at the back.
fn worst_landings(survey: Survey, layout: Layout) -> List<Landing> {
  claim every landing in result { survey.landings.has(landing) }

  var found = List<Landing>()
  for side in [Side.front, Side.back] {
    if tightest(survey, layout, side) is some(worst) { found.push(worst.landings[0]) }
    if longest(survey, layout, side) is some(worst) { found.push(worst.landings[0]) }
  }

  found
}

// The places along one axis that suit two opposite walls. If none does, `least` exceeds `most`.
data Leeway { least: Int, most: Int }

fn Leeway.has(self, place: Int) -> Bool { @least <= place <= @most }
fn Leeway.middle(self) -> Int { (@least + @most).floor_div(2) }

// It's counted from where the car's sill would be level with the trial lines.
fn leeway(survey: Survey, lift: Lift, across: Int, side: Side, opposite: Side) -> Leeway? {
  proved require (side == :left and opposite == :right and across == 0)
    or (side == :front and opposite == :back)
  claim (result is not none)
    == (is_side_measured(survey, side) and is_side_measured(survey, opposite))
  claim if result is some(found) and side == :left {
    -20_000 <= found.least and found.most <= 20_000
  }

  claim every position: Position {
    if result is some(found) and (side == :left or position.across == across) {
      found.has(if side == :left { position.across } else { position.back })
        == (suits(survey, Layout { lift, position }, side, 0)
          and suits(survey, Layout { lift, position }, opposite, 0))
    }
  }

  layout = Layout { lift, position: Position.nearest(across, 0) }
  prove every position: Position {
    every wall: Side {
      if moved_from(wall, layout.position, position) is some(mm) {
        suits(survey, Layout { lift, position }, wall, 0) == suits(survey, layout, wall, mm)
      }
    }
  } by {
    moving_adds_to_each_side(survey, layout, position)
  }

  Leeway {
    least: -(try travel(survey, layout, side, opposite)),
    most: try travel(survey, layout, opposite, side),
  }
}

// How far the lift can move before one wall is too near, or the one behind it is out of reach.
fn travel(survey: Survey, layout: Layout, toward: Side, away_from: Side) -> Int? {
  claim (result is not none) == is_side_measured(survey, toward)
  claim every mm: Int {
    if result is some(most) {
      (mm <= most)
        == (keeps_room(survey, layout, toward, -mm) and keeps_reach(survey, layout, away_from, mm))
    }
  }

  spare = (try tightest(survey, layout, toward)).gap - layout.lift.room_needed(toward)
  limit = layout.lift.limit(away_from) else return spare
  furthest = longest(survey, layout, away_from) else return spare
  min(spare, limit - furthest.length)
}
