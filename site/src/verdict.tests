import ./helpers { unlimited_lift }
import ./lift { Position }
import ./sample { passenger_lift, shaft }

fn warnings_at(
  across: Int,
  back: Int,
  survey: Survey = shaft,
  lift: Lift = unlimited_lift,
) -> List<Text> {
  judge(survey, Layout { lift, position: Position.nearest(across, back) }).warnings()
}

test "just the room that's needed fits, and a millimeter less fails, on each side" {
  expect warnings_at(531, -124).is_empty() and warnings_at(530, -124) == ["Fails at landing 3"]
  expect warnings_at(565, -124).is_empty() and warnings_at(566, -124) == ["Fails at landing 7"]
  expect warnings_at(541, -141).is_empty() and warnings_at(541, -142) == ["Fails at landing 6"]
  expect warnings_at(541, -106).is_empty() and warnings_at(541, -105) == ["Fails at landing 2"]
}

test "every landing that fails is named, once" {
  expect warnings_at(520, -96) == ["Fails at landings 3, 2"]
}

test "a half-measured landing doesn't fit, and the readings that it has still count" {
  survey = Survey {
    ..shaft,
    landings: shaft.landings + [Landing { id: 9, name: "Pit", left: 280 }],
  }

  expect warnings_at(541, -124, survey: survey)
    == ["Fails at landing Pit", "Readings missing at landing Pit"]
}

test "an empty survey doesn't fit, and nor does a lift that can't be built" {
  expect warnings_at(541, -124, survey: Survey { ..shaft, landings: [] })
    == ["No landing has been measured"]
  expect warnings_at(541, -124, lift: Lift { ..unlimited_lift, gauge: 1399 })
    == ["The car is wider than its rail gauge"]
}

test "a template whose boards would lie across each other doesn't fit" {
  // The counterweight's rails are 1420 mm behind the sill.
  lift = Lift { ..unlimited_lift, weight_gap: 20, weight_depth: 100 }
  expect warnings_at(541, -124, lift: Lift { ..lift, rail_setback: 1320 }).is_empty()
  expect warnings_at(541, -124, lift: Lift { ..lift, rail_setback: 1321 })
    == ["The two rail boards overlap"]
}

test "a template whose spine would cover a wire doesn't fit" {
  lift = Lift { ..unlimited_lift, weight_gauge: 300 }
  expect warnings_at(541, -124, lift: Lift { ..lift, wire_standoff: 69 }).is_empty()
  expect warnings_at(541, -124, lift: Lift { ..lift, wire_standoff: 70 })
    == ["The spine covers a wire"]
}

test "a reach that equals its limit fits, and a millimeter more doesn't, on each side" {
  lift = Lift { ..passenger_lift, rail_limit: 129, sill_limit: 170, weight_limit: 210 }
  for (across, back, way, name) in [
    (554, -124, (1, 0), "8"),
    (541, -124, (-1, 0), "3"),
    (541, -116, (0, 1), "2"),
    (541, -130, (0, -1), "6"),
  ] {
    expect warnings_at(across, back, lift: lift).is_empty()
    expect warnings_at(across + way.0, back + way.1, lift: lift)
      == ["Out of reach at landing {name}"]
  }
}

test "a limit of 0 is a limit, and each landing that's out of reach is named once, top down" {
  expect warnings_at(541, -124, lift: Lift { ..passenger_lift, rail_limit: 0 })
    == ["Out of reach at landings 8, 7, 6, 5, 4, 3, 2, 1, G"]
}

test "without a counterweight, its limit isn't judged" {
  lift = Lift { ..passenger_lift, has_weight: false, weight_limit: 0 }
  expect warnings_at(541, -124, lift: lift).is_empty()
}
