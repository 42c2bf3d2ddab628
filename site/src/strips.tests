import ./geometry { Point, figure }
import ./helpers { sample_layout }
import ./lift { Lift }
import ./sample { passenger_lift, position }

fn checks(strip: Strip) -> List<Text> {
  strip.dimensions.map(it => "{figure(it.to - it.from)} {it.label}")
}

test "the sample's check distances" {
  expect for_layout(sample_layout).flat_map(checks) == [
    "800.0 D1 to D2", "1420.0 R1 to R2", "1470.0 rail gauge", "710.0 W1 to W2", "760.0 rail gauge",
    "700.0 D1–D2 to R1–R2", "1480.0 D1–D2 to W1–W2",
  ]
}

test "a rail's wire hangs 25 mm inside its tip" {
  strip = cross_strip(sample_layout, :car)
  expect strip.marks.map(mark => mark.station).sorted() == [800, 1050, 8150, 15_250, 15_500]
  expect strip.marks[0].feature == :notch(Wire { name: "R1", point: Point { x: -1690, y: 5760 } })
}

test "an odd gauge keeps its half millimeter" {
  strip = cross_strip(Layout { lift: Lift { ..passenger_lift, gauge: 1475 }, position }, :car)
  expect strip.marks[1] == Mark { station: 8175, feature: :center_line }
}

test "without a counterweight there's no strip for it, and the spine is shorter" {
  strips = for_layout(Layout { lift: Lift { ..passenger_lift, has_weight: false }, position })
  expect strips.map(strip => strip.title) == ["Sill strip", "Car rail strip", "Spine"]
  expect strips[2].length == 8800
}
