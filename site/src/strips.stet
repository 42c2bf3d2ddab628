// The template is a board across the shaft for each pair of wires, and a spine from front to back
// that holds them apart. A strip is the drawing for one board, and a station is a distance along
// it.
import ./geometry { Point, Tenths, half_of, tenths }
import ./lift { Layout }
import ./wires { Pair, Wire, behind_sill, out_from_center, pairs }

// These are millimeters across a board. Its wires are `wire_line` from its back edge.
pub const board_width = 100
pub const notch_depth = 20
pub const wire_line = board_width - notch_depth

pub type Feature = notch(Wire) | rail_center | center_line | crossing(Pair)
pub data Mark { station: Tenths, feature: Feature }

// A check distance. Its figure is always `to - from`, so it can't disagree with the drawing.
pub data Dimension { from: Tenths, to: Tenths, label: Text }

pub type Strip {
  pub readonly title: Text,
  pub readonly start: Point,     // Where station 0 is in the shaft.
  pub readonly runs_back: Bool,  // The others run to the right.
  pub readonly length: Tenths,
  pub readonly marks: List<Mark>,
  pub readonly dimensions: List<Dimension>,
}
  claim @length > 0
  claim every mark in @marks { 0 < mark.station < @length }

// A board has its center line at its exact middle, a notch for each wire, the center of each rail,
// a check distance across each pair of those, and nothing else.
pub spec fn is_board_for(strip: Strip, pair: Pair, layout: Layout) -> Bool {
  lift = layout.lift
  middle = strip.length / 2
  to_wire = out_from_center(pair, lift)
  to_rail = 5 * (if pair == :car { lift.gauge } else { lift.weight_gauge })
  has_wires = strip.length == 2 * middle
    and has_mark(strip, middle, :center_line)
    and has_mark(strip, middle - to_wire, :notch(pair.wires(layout).0))
    and has_mark(strip, middle + to_wire, :notch(pair.wires(layout).1))
    and has_dimension(strip, middle - to_wire, middle + to_wire)
  has_rails = has_mark(strip, middle - to_rail, :rail_center)
    and has_mark(strip, middle + to_rail, :rail_center)
    and has_dimension(strip, middle - to_rail, middle + to_rail)
  if pair == :door {
    has_wires and strip.marks.size == 3 and strip.dimensions.size == 1
  } else {
    has_wires and has_rails and strip.marks.size == 5 and strip.dimensions.size == 2
  }
}

// The spine has a crossing for each board, a check distance from the sill's to each of the others,
// and nothing else.
pub spec fn is_spine_for(strip: Strip, layout: Layout) -> Bool {
  boards = pairs(layout.lift)
  sill = strip.marks.first()?.station else return false
  strip.marks.size == boards.size
    and strip.dimensions.size == boards.size - 1
    and every pair in boards {
      station = sill + behind_sill(pair, layout.lift)
      has_mark(strip, station, :crossing(pair))
        and (pair == :door or has_dimension(strip, sill, station))
    }
}

pub spec fn has_mark(strip: Strip, station: Int, feature: Feature) -> Bool {
  any mark in strip.marks { mark.station == station and mark.feature == feature }
}

pub spec fn has_dimension(strip: Strip, from: Int, to: Int) -> Bool {
  any dimension in strip.dimensions { dimension.from == from and dimension.to == to }
}

// Whether a strip's board is over a point of the shaft, once the frame is in place.
pub spec fn covers(strip: Strip, point: Point) -> Bool {
  (right, back) = (point.x - strip.start.x, point.y - strip.start.y)
  (along, across) = if strip.runs_back { (back, -right) } else { (right, back) }
  0 <= along <= strip.length and -10 * notch_depth < across <= 10 * wire_line
}

// Sizes for which the boards can't be put together.
pub fn conflicts(layout: Layout) -> List<Text> {
  spec lift = layout.lift
  spec apart = (behind_sill(:weight, lift) - behind_sill(:car, lift)).abs()
  claim result.is_empty()
    == ((not lift.has_weight or apart >= 1000)
      and every pair in pairs(lift) { out_from_center(pair, lift) > 800 })

  var found = List<Text>()
  between_rails = (layout.weight_line() - layout.rail_line()).abs()
  if layout.lift.has_weight and between_rails < tenths(board_width) {
    found.push("The two rail boards overlap")
  }

  // The spine's wider side is on the left.
  spine_edge = layout.center_line() - tenths(wire_line)
  if pairs(layout.lift).any(pair => pair.wires(layout).0.point.x >= spine_edge) {
    found.push("The spine covers a wire")
  }

  found
}

pub fn for_layout(layout: Layout) -> List<Strip> {
  spec boards = pairs(layout.lift)
  claim result.size == boards.size + 1
  claim every i in 0..boards.size { is_board_for(result[i], boards[i], layout) }
  claim is_spine_for(result[boards.size], layout)

  // In the shaft, each board lies along its wires, and the spine along the car's center line.
  spec center = 10 * layout.position.across
  claim every i in 0..boards.size {
    not result[i].runs_back
      and result[i].start.x + result[i].length / 2 == center
      and result[i].start.y == 10 * layout.position.back + behind_sill(boards[i], layout.lift)
  }

  claim result[boards.size].runs_back and result[boards.size].start.x == center

  pairs(layout.lift).map(pair => cross_strip(layout, pair)) + [spine(layout)]
}

fn cross_strip(layout: Layout, pair: Pair) -> Strip {
  claim is_board_for(result, pair, layout)

  lift = layout.lift
  (left, right) = pair.wires(layout)
  middle = half_of(pair.gauge(lift) else lift.door_width) + tenths(lift.rail_height + 18)
  start = layout.center_line() - middle
  between = Dimension {
    from: left.point.x - start,
    to: right.point.x - start,
    label: "{left.name} to {right.name}",
  }

  var dimensions: List<Dimension> = [between]
  var marks: List<Mark> = [
    Mark { station: between.from, feature: :notch(left) },
    Mark { station: middle, feature: :center_line },
    Mark { station: between.to, feature: :notch(right) },
  ]

  if pair.gauge(lift) is some(gauge) {
    (from, to) = (middle - half_of(gauge), middle + half_of(gauge))
    marks.push(Mark { station: from, feature: :rail_center })
    marks.push(Mark { station: to, feature: :rail_center })
    dimensions.push(Dimension { from, to, label: "rail gauge" })
  }

  Strip {
    title: "{pair.title} strip",
    start: Point { x: start, y: pair.line(layout) },
    runs_back: false,
    length: 2 * middle,
    marks,
    dimensions,
  }
}

fn spine(layout: Layout) -> Strip {
  claim is_spine_for(result, layout)

  sill = tenths(70)
  start = layout.sill_line() - sill
  crossing = pairs(layout.lift)
  last_line = if layout.lift.has_weight {
    max(layout.rail_line(), layout.weight_line())
  } else {
    layout.rail_line()
  }

  Strip {
    title: "Spine",
    start: Point { x: layout.center_line(), y: start },
    runs_back: true,
    length: last_line - start + tenths(110),
    marks: crossing.map(pair => Mark {
      station: pair.line(layout) - start,
      feature: :crossing(pair),
    }),
    dimensions: crossing[1..].map(pair => Dimension {
      from: sill,
      to: pair.line(layout) - start,
      label: "D1–D2 to {pair.line_name()}",
    }),
  }
}
