// Finds a position for the lift, so that she has somewhere to start from.
import ./clearance { tightest }
import ./lift { Layout, Lift, Position }
import ./survey { Side, Survey }

// The position that shares the spare room evenly between opposite sides. It's none until each
// side has been measured at some landing.
pub fn best_position(survey: Survey, lift: Lift) -> Position? {
  claim if survey.span is none { result is none }

  (left, right) = try spares(survey, lift, 0, :left, :right)
  (leftmost, rightmost) = (-left, right)
  middle = (leftmost + rightmost).floor_div(2)

  // Where the front and back walls converge, the lift may fit only to one side of the middle.
  for distance in 0..=rightmost - middle {
    for across in [middle + distance, middle - distance] {
      if across < leftmost { continue }
      (front, back) = try spares(survey, lift, across, :front, :back)
      if front + back >= 0 { return centered_at(survey, lift, across) }
    }
  }

  centered_at(survey, lift, middle)
}

fn centered_at(survey: Survey, lift: Lift, across: Int) -> Position? {
  (front, back) = try spares(survey, lift, across, :front, :back)
  Position.nearest(across, (back - front).floor_div(2))
}

// The room to spare on two sides, if the car's sill were level with the trial lines.
fn spares(survey: Survey, lift: Lift, across: Int, side: Side, opposite: Side) -> (Int, Int)? {
  layout = Layout { lift, position: Position.nearest(across, 0) }
  (try spare(survey, layout, side), try spare(survey, layout, opposite))
}

fn spare(survey: Survey, layout: Layout, side: Side) -> Int? {
  (try tightest(survey, layout, side)).gap - layout.lift.room_needed(side)
}
