// Finds a position for the lift, so that she has somewhere to start from.
import ./clearance { tightest }
import ./lift { Layout, Lift, Position }
import ./reach { longest }
import ./survey { Side, Survey }

// The position that keeps every least clearance and limit, with as much to spare one way as the
// other. If there's no such position, the limits are ignored. It's none until each side has been
// measured at some landing.
pub fn best_position(survey: Survey, lift: Lift) -> Position? {
  claim if survey.span is none { result is none }

  if working_position(survey, lift) is some(found) { return found }
  unlimited = Lift { ..lift, rail_limit: none, sill_limit: none, weight_limit: none }
  if unlimited != lift and working_position(survey, unlimited) is some(found) { return found }

  across = (try leeway(survey, unlimited, 0, :left, :right)).middle()
  Position.nearest(across, (try leeway(survey, unlimited, across, :front, :back)).middle())
}

fn working_position(survey: Survey, lift: Lift) -> Position? {
  sideways = try leeway(survey, lift, 0, :left, :right)
  middle = sideways.middle()

  // Where the front or back walls slant, the lift may fit only to one side of the middle.
  for distance in 0..=sideways.most - middle {
    for across in [middle + distance, middle - distance] {
      if not sideways.has(across) { continue }
      depthways = try leeway(survey, lift, across, :front, :back)
      position = Position.nearest(across, depthways.middle())
      if depthways.has(position.back) { return position }
    }
  }

  none
}

// The places along one axis that suit two opposite walls. If none does, `least` exceeds `most`.
data Leeway { least: Int, most: Int }

fn Leeway.has(self, place: Int) -> Bool { @least <= place <= @most }
fn Leeway.middle(self) -> Int { (@least + @most).floor_div(2) }

// It's counted from where the car's sill would be level with the trial lines.
fn leeway(survey: Survey, lift: Lift, across: Int, side: Side, opposite: Side) -> Leeway? {
  layout = Layout { lift, position: Position.nearest(across, 0) }
  Leeway {
    least: -(try travel(survey, layout, side, opposite)),
    most: try travel(survey, layout, opposite, side),
  }
}

// How far the lift can move before one wall is too near, or the one behind it is out of reach.
fn travel(survey: Survey, layout: Layout, toward: Side, away_from: Side) -> Int? {
  spare = (try tightest(survey, layout, toward)).gap - layout.lift.room_needed(toward)
  limit = layout.lift.limit(away_from) else return spare
  furthest = longest(survey, layout, away_from) else return spare
  min(spare, limit - furthest.length)
}
