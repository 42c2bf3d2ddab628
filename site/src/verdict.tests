import ./lift { Lift, Position }
import ./sample { passenger_lift, shaft }

fn warnings_at(
  across: Int,
  back: Int,
  survey: Survey = shaft,
  lift: Lift = passenger_lift,
) -> List<Text> {
  judge(survey, Layout { lift, position: Position.nearest(across, back) }).warnings()
}

test "just the room that's needed fits, and a millimeter less fails, on each side" {
  expect warnings_at(531, -124).is_empty() and warnings_at(530, -124) == ["Fails at landing 3"]
  expect warnings_at(565, -124).is_empty() and warnings_at(566, -124) == ["Fails at landing 7"]
  expect warnings_at(541, -141).is_empty() and warnings_at(541, -142) == ["Fails at landing 6"]
  expect warnings_at(541, -106).is_empty() and warnings_at(541, -105) == ["Fails at landing 2"]
}

test "every landing that fails is named, once" {
  expect warnings_at(520, -96) == ["Fails at landings 3, 2"]
}

test "a half-measured landing doesn't fit, and the readings that it has still count" {
  survey = Survey {
    ..shaft,
    landings: shaft.landings + [Landing { id: 9, name: "Pit", left: 280 }],
  }

  expect warnings_at(541, -124, survey: survey)
    == ["Fails at landing Pit", "Readings missing at landing Pit"]
}

test "an empty survey doesn't fit, and nor does a lift that can't be built" {
  expect warnings_at(541, -124, survey: Survey { ..shaft, landings: [] })
    == ["No landing has been measured"]
  expect warnings_at(541, -124, lift: Lift { ..passenger_lift, gauge: 1399 })
    == ["The car is wider than its rail gauge"]
}

test "a template whose boards would lie across each other doesn't fit" {
  // The counterweight's rails are 1420 mm behind the sill.
  lift = Lift { ..passenger_lift, weight_gap: 20, weight_depth: 100 }
  expect warnings_at(541, -124, lift: Lift { ..lift, rail_setback: 1320 }).is_empty()
  expect warnings_at(541, -124, lift: Lift { ..lift, rail_setback: 1321 })
    == ["The two rail boards overlap"]
}

test "a template whose spine would cover a wire doesn't fit" {
  lift = Lift { ..passenger_lift, weight_gauge: 300 }
  expect warnings_at(541, -124, lift: Lift { ..lift, wire_standoff: 69 }).is_empty()
  expect warnings_at(541, -124, lift: Lift { ..lift, wire_standoff: 70 })
    == ["The spine covers a wire"]
}
