// The plumb wires that the template hangs. They come in pairs, one each side of the center line.
import ./geometry { Point, Tenths, half_of, tenths }
import ./lift { Layout, Lift }
import ./survey { Span }

pub table Pair | letter: Str | title: Str {
  door         | "D"         | "Sill"
  car          | "R"         | "Car rail"
  weight       | "W"         | "Counterweight"
}

pub data Wire { key name: Text, point: Point }

pub fn pairs(lift: Lift) -> List<Pair> {
  if lift.has_weight { [:door, :car, :weight] } else { [:door, :car] }
}

pub fn Pair.line_name(self) -> Text { "{@letter}1–{@letter}2" }

pub fn Pair.line(self, layout: Layout) -> Tenths {
  match self {
    :door => layout.sill_line()
    :car => layout.rail_line()
    :weight => layout.weight_line()
  }
}

// The millimeters between the tips of this pair's rails, if it has rails.
pub fn Pair.gauge(self, lift: Lift) -> Int? {
  match self {
    :door => none
    :car => lift.gauge
    :weight => lift.weight_gauge
  }
}

// A rail's wire stands off from its tip, so that the rail can go in without touching it. The door
// wires mark the two sides of the opening, at the edge of the car's sill.
pub fn Pair.wires(self, layout: Layout) -> (Wire, Wire) {
  lift = layout.lift
  apart = if @gauge(lift) is some(gauge) { gauge - 2 * lift.wire_standoff } else { lift.door_width }
  (x, y) = (layout.center_line(), @line(layout))
  (
    Wire { name: "{@letter}1", point: Point { x: x - half_of(apart), y } },
    Wire { name: "{@letter}2", point: Point { x: x + half_of(apart), y } },
  )
}

pub fn plumb_wires(layout: Layout) -> List<Wire> {
  var all = List<Wire>()
  for pair in pairs(layout.lift) {
    (left, right) = pair.wires(layout)
    all += [left, right]
  }

  all
}

pub fn trial_lines(span: Span) -> List<Wire> {
  [
    Wire { name: "T1", point: Point { x: 0, y: 0 } },
    Wire { name: "T2", point: Point { x: tenths(span), y: 0 } },
  ]
}
