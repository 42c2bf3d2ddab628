import ./helpers { unlimited_lift }
import ./sample { shaft }
import ./survey { Landing, Reading }
import ./verdict { judge }

fn fits(survey: Survey, position: Position) -> Bool {
  judge(survey, Layout { lift: unlimited_lift, position }).fits()
}

test "the sample is centered between the positions where it begins to fail" {
  // It fits from 531 to 565 across, and from -141 to -106 back.
  expect best_position(shaft, unlimited_lift) == Position { across: 548, back: -124 }
}

test "a lift that's too wide is still centered" {
  expect best_position(shaft, Lift { ..unlimited_lift, gauge: 1800 })?.across == 548
}

test "in a wedge, the lift goes just far enough toward the deep end" {
  wedge = Landing {
    id: 0,
    name: "G",
    left: 900,
    right: 900,
    front_1: 200,
    front_2: 200,
    back_1: 1460,
    back_2: 1560,
  }

  survey = Survey { span: 1000, landings: [wedge] }

  // It needs a depth of 1690, which the counterweight's left corner finds at x = 300.
  expect best_position(survey, unlimited_lift) == Position { across: 680, back: -110 }
  expect fits(survey, Position { across: 680, back: -110 })
}

test "there's no best position until every side has a reading" {
  survey = Survey { span: 1000, landings: [Landing { id: 0, name: "G", left: 400, right: 400 }] }
  expect best_position(survey, unlimited_lift) is none
}

type Wander = Int where 0 <= it <= 12

test "if any position fits, the best one does" (upper: [Wander; 6], lower: [Wander; 6]) {
  landings = [upper, lower].map(by => Landing {
    id: 0,
    name: "G",
    left: 286 + by[0],
    right: 286 + by[1],
    front_1: 190 + by[2],
    front_2: 190 + by[3],
    back_1: 1494 + by[4],
    back_2: 1494 + by[5],
  })

  survey = Survey { span: 1100, landings }
  best = best_position(survey, unlimited_lift) else panic("every side is measured")
  if fits(survey, best) { return }
  for across in 538..=562 {
    for back in -114..=-92 { expect not fits(survey, Position { across, back }) }
  }
}

fn survey_of(rows: [[Reading; 6]]) -> Survey {
  landings = rows.map(row => {
    [left, right, front_1, front_2, back_1, back_2] = row
    Landing { id: 0, name: "G", left, right, front_1, front_2, back_1, back_2 }
  })

  Survey { span: 1100, landings }
}

test "a limit on the sills takes the lift off the middle, just as far as it must" {
  survey = survey_of([[400, 400, 250, 250, 1600, 1600], [400, 400, 302, 324, 1600, 1600]])
  expect best_position(survey, Lift { ..unlimited_lift, sill_limit: 160 })
    == Position { across: 500, back: -160 }
  expect best_position(survey, unlimited_lift) == Position { across: 550, back: -80 }
}

test "if one limit can't be kept, the others are ignored too" {
  lift = Lift { ..unlimited_lift, rail_limit: 123 }
  expect best_position(shaft, lift) == Position { across: 547, back: -124 }
  expect best_position(shaft, Lift { ..lift, sill_limit: 0 })
    == Position { across: 548, back: -124 }
}

test "of two places that are as near the middle, it takes the right one" {
  // D2 is 110 mm further from this wall than the car's left corner is, so the sill has no leeway.
  // It falls on a whole millimeter only at every tenth place across.
  survey = survey_of([[395, 405, 200, 310, 1600, 1600]])
  lift = Lift { ..unlimited_lift, sill_limit: 200 }
  expect leeway(survey, lift, 0, :left, :right)?.middle() == 555 and works(survey, lift, 550, -95)
  expect best_position(survey, lift) == Position { across: 560, back: -96 }
}

fn works(survey: Survey, lift: Lift, across: Int, back: Int) -> Bool {
  found = judge(survey, Layout { lift, position: Position.nearest(across, back) })
  found.too_tight.is_empty() and found.out_of_reach.is_empty()
}

fn middle_of(places: [Int]) -> Int? { ((try places.first()) + (try places.last())).floor_div(2) }

// A slow model, which judges every position that could work in the shafts below.
fn best_by_trying_all(survey: Survey, lift: Lift) -> Position? {
  side_walls = Survey {
    ..survey,
    landings: survey.landings.map(it => Landing { ..it, front_1: none, back_1: none }),
  }

  suitable = List.filled_by(25, i => 538 + i).filter(across => works(side_walls, lift, across, 0))
  middle = try middle_of(suitable)
  for across in suitable.sorted_by(it => ((it - middle).abs(), -it)) {
    backs = List.filled_by(240, i => i - 120).filter(back => works(survey, lift, across, back))
    if middle_of(backs) is some(back) { return Position.nearest(across, back) }
  }

  none
}

test "centering agrees with trying every position" (
  upper: [Wander; 6],
  lower: [Wander; 6],
  slack: [Wander?; 3],
  has_weight: Bool,
) {
  survey = survey_of([upper, lower].map(by => [
    287 + by[0],
    287 + by[1],
    190 + by[2],
    190 + by[3],
    1497 + by[4],
    1497 + by[5],
  ]))

  unlimited = Lift { ..unlimited_lift, has_weight }
  lift = Lift {
    ..unlimited,
    rail_limit: slack[0].map(it => 48 + it),
    sill_limit: slack[1].map(it => 96 + it),
    weight_limit: slack[2].map(it => 124 + it),
  }

  expected = best_by_trying_all(survey, lift)
  expect best_position(survey, lift)
    == if expected is none { best_position(survey, unlimited) } else { expected }
}

test "500 landings in the widest shaft are centered, though no place across is within reach" {
  rows: List<[Reading; 6]> =
    List.filled_by(500, i => [9999, 9999, 240 + i % 11, 240 + i % 11, 1550, 1550])
  expect best_position(survey_of(rows), Lift { ..unlimited_lift, sill_limit: 99 })
    == Position { across: 550, back: -100 }
}
