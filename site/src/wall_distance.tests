test "an overlap of less than a millimeter isn't rounded to nothing" {
  expect distance_to_wall(Point { x: 1000, y: 1000 }, :back(100, 99, 1000), :down) == -1
}

test "a thousandth of a millimeter isn't rounded to nothing" {
  expect distance_to_wall(Point { x: 10, y: 0 }, :back(100, 101, 1000), :up) == 101
  expect distance_to_wall(Point { x: 10, y: 0 }, :front(100, 99, 1000), :up) == 100
}
