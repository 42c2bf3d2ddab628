const upper = Landing {
  id: 0,
  name: "1",
  left: 300,
  right: 320,
  front_1: 200,
  front_2: 200,
  back_1: 1500,
  back_2: 1600,
}

const lower = Landing {
  id: 1,
  name: "G",
  left: 310,
  right: 290,
  front_1: 180,
  front_2: 180,
  back_1: 1600,
  back_2: 1500,
}

fn sorted_points(spots: [Spot]) -> Text {
  svg_points(spots.sorted_by(spot => (spot.x.round(), spot.y)))
}

test "a landing's slanting wall is carried on to its corners" {
  expect sorted_points(of_landing(upper, 1000))
    == "-300.0,-1470.0 -300.0,200.0 1320.0,-1632.0 1320.0,200.0"
}

test "the shared space has a corner where two landings' walls cross" {
  space = shared_space(Survey { span: 1000, landings: [upper, lower] })
  expect sorted_points(space)
    == "-300.0,-1470.0 -300.0,180.0 500.0,-1550.0 1290.0,-1471.0 1290.0,180.0"
}

test "a half-measured landing has no outline, but narrows the shared space" {
  partial = Landing { id: 2, name: "B", left: 100 }
  expect of_landing(partial, 1000).is_empty()
  expect sorted_points(shared_space(Survey { span: 1000, landings: [upper, partial] }))
    .starts_with("-100.0,-1490.0")
}
