import ./helpers { sample_layout, tall_shaft }
import ./lift { Lift }
import ./sample { passenger_lift, position, shaft }

test "each column has its shortest, its longest and its limit" {
  columns = Schedule(shaft, sample_layout).columns
  expect columns.filter_map(it => it.shortest) == [50, 64, 112, 109, 143, 139]
  expect columns.filter_map(it => it.longest) == [116, 129, 158, 162, 201, 204]
  expect columns.filter_map(it => it.limit) == [150, 150, 180, 180, 230, 230]
}

test "without a counterweight there are four columns" {
  found = Schedule(shaft, Layout { lift: Lift { ..passenger_lift, has_weight: false }, position })
  expect found.columns.map(it => it.reach) == [:left_rail, :right_rail, :sill_1, :sill_2]
  expect found.pages[0][0].cells.filter_map(it => it.length) == [116, 73, 137, 127]
}

test "a new sheet begins only when the last is full" {
  (count, sizes) = each((0, "0"), (12, "12"), (13, "12 1"), (24, "12 12"), (25, "12 12 1"))
  landings = tall_shaft(count, like: Landing { id: 0, name: "1" })
  pages = Schedule(Survey { ..shaft, landings }, sample_layout).pages
  expect pages.map(page => "{page.size}").join(" ") == sizes
  expect pages.flat_map(page => page.map(row => row.name)) == landings.map(it => it.name)
}
