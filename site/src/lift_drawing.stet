// The car, the counterweight and their rails, as the plan shows them.
import ./geometry { Point, Tenths, half_of, to_mm }
import ./lift { Layout }
import ./outline { corners, rail_section, spot_of, svg_points }

pub view LiftDrawing(layout: Layout, text_size: F64) {
  lift = layout.lift
  sill = spot_of(Point { x: layout.center_line(), y: layout.sill_line() })

  <g font-size={text_size}>
    <polygon class="car" points={svg_points(corners(layout.car()))}/>
    <path
      class="door"
      d="M{sill.x - F64(lift.door_width) / 2.0} {sill.y}v-30h{lift.door_width}v30"
    />
    <path class="center" d="M{sill.x} {sill.y + 30.0}v{-lift.car_depth - 60}"/>
    <Rails layout={layout} line={layout.rail_line()} gauge={lift.gauge}/>
    <text x={sill.x} y={sill.y - F64(lift.car_depth) * 0.76}>
      "Car {lift.car_width} × {lift.car_depth}"
    </text>
    <text x={sill.x} y={to_mm(-layout.rail_line())}>"Gauge {lift.gauge}"</text>
    <text x={sill.x} y={sill.y - 30.0 - text_size * 1.4}>"Door {lift.door_width}"</text>
    if lift.has_weight {
      <polygon class="weight" points={svg_points(corners(layout.weight()))}/>
      <Rails layout={layout} line={layout.weight_line()} gauge={lift.weight_gauge}/>
      <text x={sill.x} y={to_mm(-layout.weight_line())}>"Counterweight"</text>
    }
  </g>
}

view Rails(layout: Layout, line: Tenths, gauge: Int) {
  tips =
    [-1, 1].map(way => spot_of(Point { x: layout.center_line() + way * half_of(gauge), y: line }))
  (height, foot) = (layout.lift.rail_height, layout.lift.rail_foot)

  <polyline class="center" points={svg_points(tips)}/>
  <polygon class="rail" points={svg_points(rail_section(tips[0], -1.0, height, foot))}/>
  <polygon class="rail" points={svg_points(rail_section(tips[1], 1.0, height, foot))}/>
}
