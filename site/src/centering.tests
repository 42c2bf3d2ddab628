import ./helpers { unlimited_lift }
import ./sample { shaft }
import ./survey { Landing }
import ./verdict { judge }

fn fits(survey: Survey, position: Position) -> Bool {
  judge(survey, Layout { lift: unlimited_lift, position }).fits()
}

test "the sample is centered between the positions where it begins to fail" {
  // It fits from 531 to 565 across, and from -141 to -106 back.
  expect best_position(shaft, unlimited_lift) == Position { across: 548, back: -124 }
}

test "a lift that's too wide is still centered" {
  expect best_position(shaft, Lift { ..unlimited_lift, gauge: 1800 })?.across == 548
}

test "in a wedge, the lift goes just far enough toward the deep end" {
  wedge = Landing {
    id: 0,
    name: "G",
    left: 900,
    right: 900,
    front_1: 200,
    front_2: 200,
    back_1: 1460,
    back_2: 1560,
  }

  survey = Survey { span: 1000, landings: [wedge] }

  // It needs a depth of 1690, which the counterweight's left corner finds at x = 300.
  expect best_position(survey, unlimited_lift) == Position { across: 680, back: -110 }
  expect fits(survey, Position { across: 680, back: -110 })
}

test "there's no best position until every side has a reading" {
  survey = Survey { span: 1000, landings: [Landing { id: 0, name: "G", left: 400, right: 400 }] }
  expect best_position(survey, unlimited_lift) is none
}

type Wander = Int where 0 <= it <= 12

test "if any position fits, the best one does" (upper: [Wander; 6], lower: [Wander; 6]) {
  landings = [upper, lower].map(by => Landing {
    id: 0,
    name: "G",
    left: 286 + by[0],
    right: 286 + by[1],
    front_1: 190 + by[2],
    front_2: 190 + by[3],
    back_1: 1494 + by[4],
    back_2: 1494 + by[5],
  })

  survey = Survey { span: 1100, landings }
  best = best_position(survey, unlimited_lift) else panic("every side is measured")
  if fits(survey, best) { return }
  for across in 538..=562 {
    for back in -114..=-92 { expect not fits(survey, Position { across, back }) }
  }
}
