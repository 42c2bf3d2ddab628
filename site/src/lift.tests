import ./sample { passenger_lift }

const position = Position { across: 500, back: -100 }

test "the car, the counterweight and both pairs of rails take up room" {
  expect Layout { lift: passenger_lift, position }.blocks() == [
    Block { left: -2000, right: 12_000, front: -1000, back: 12_500 },
    Block { left: -2970, right: 12_970, front: 5555, back: 6445 },
    Block { left: 1200, right: 8800, front: 13_100, back: 14_500 },
    Block { left: 580, right: 9420, front: 13_355, back: 14_245 },
  ]
}

test "an odd width is split exactly, and a counterweight can be left out" {
  layout = Layout { lift: Lift { ..passenger_lift, car_width: 1001, has_weight: false }, position }
  expect layout.car().left == -5 and layout.car().right == 10_005
  expect layout.blocks().size == 2
}

test "sizes that can't be built together are reported" {
  expect passenger_lift.conflicts().is_empty()
  expect Lift { ..passenger_lift, car_width: 1471 }.conflicts()
    == ["The car is wider than its rail gauge"]
  expect Lift { ..passenger_lift, door_width: 1401 }.conflicts()
    == ["The door is wider than the car"]
  expect Lift { ..passenger_lift, rail_setback: 1351 }.conflicts()
    == ["The rails are behind the car"]
}
