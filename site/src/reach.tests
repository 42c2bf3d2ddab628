import ./clearance { gap_on }
import ./helpers { sample_layout }
import ./sample { passenger_lift, position, shaft }

fn lengths(landing: Landing, lift: Lift = passenger_lift, span: Span? = 1100) -> Text {
  found = Reach.all.map(it => it.length_at(landing, Layout { lift, position }, span))
  found.map(length => length.map(mm => "{mm}") else "none").join(" ")
}

fn worst(survey: Survey, side: Side) -> Text {
  found = longest(survey, sample_layout, side) else return "none"
  "{found.length} at {found.landings.map(it => it.name).join(", ")}"
}

test "the sample's reaches, and each side's longest" {
  expect lengths(shaft.landings[0]) == "116 73 137 127 181 191"
  expect lengths(shaft.landings[5]) == "50 129 146 152 159 153"
  expect Side.all.map(side => worst(shaft, side))
    == ["116 at 8", "129 at 3", "162 at 2", "204 at 6"]
}

test "half a millimeter rounds a reach up, and a clearance down" {
  (landing, lift) = (shaft.landings[5], Lift { ..passenger_lift, gauge: 1471 })
  expect lengths(landing, lift: lift) == "50 129 146 152 159 153"
  expect gap_on(landing, :left, Layout { lift, position }, 1100) == 49
}

test "a reach that starts beyond its wall is negative, and is still rounded up" {
  small = Landing {
    id: 0,
    name: "G",
    left: 250,
    right: 0,
    front_1: 100,
    front_2: 89,
    back_1: 1300,
    back_2: 1311,
  }

  // They're -6.5, -238.5, -25.41, -33.41, -54.14 and -47.04.
  expect lengths(small, lift: Lift { ..passenger_lift, gauge: 1471 }) == "-6 -238 -25 -33 -54 -47"
}

test "there's no reach to a wall that isn't known, or for a counterweight that's left out" {
  landing = shaft.landings[6]
  expect lengths(Landing { ..landing, front_2: none }) == "58 120 none none 143 139"
  expect lengths(landing, span: none) == "58 none none none none none"
  expect lengths(landing, lift: Lift { ..passenger_lift, has_weight: false })
    == "58 120 158 162 none none"
}

test "a tie names each landing once, whichever of its wires has the reach" {
  survey = Survey {
    span: 1082,
    landings: [
      Landing { id: 0, name: "4", front_1: 300, front_2: 292 },
      Landing { id: 1, name: "3", front_1: 298, front_2: 298 },
      Landing { id: 2, name: "2", front_1: 299, front_2: 299 },
      Landing { id: 3, name: "1", front_1: 292, front_2: 300 },
    ],
  }

  expect worst(survey, :front) == "175 at 4, 2, 1" and worst(survey, :back) == "none"
}
