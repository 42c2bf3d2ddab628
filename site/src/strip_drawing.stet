// One strip, in millimeters from its top left corner. The top is the edge that faces the back wall.
import ./geometry { figure, to_mm }
import ./job { Job }
import ./outline { Spot, rail_section, svg_points }
import ./ruler { ticks }
import ./strips { Dimension, Strip, board_width, notch_depth, wire_line }
import ./wires { Pair, Wire, plumb_wires, trial_lines }

// `from` and `to` are the whole millimeters between which the running scale is needed.
pub view StripDrawing(strip: Strip, job: Job, from: Int, to: Int) {
  length = to_mm(strip.length)

  <rect class="cut" width={length} height={board_width}/>
  <path class="chain" d="M0 {wire_line}H{length}"/>
  if strip.runs_back {
    <text x="6" y={wire_line - 2}>"Center line"</text>
    <text class="small" x="6" y={board_width - 3}>"Front end"</text>
  }
  <RunningScale from={max(from, 0)} to={min(to, strip.length / 10)}/>
  for i, mark in strip.marks key i {
    <g transform="translate({to_mm(mark.station)} {wire_line})">
      match mark.feature {
        :notch(wire) => <Notch wire={wire} job={job} is_left={2 * mark.station < strip.length}/>
        :rail_center => <RailCenter job={job} is_left={2 * mark.station < strip.length}/>
        :center_line => <CenterLine/>
        :crossing(pair) => <Crossing pair={pair}/>
      }
    </g>
  }
  for i, dimension in strip.dimensions key i { <Check dimension={dimension} y={42 - 11 * i}/> }
}

// It counts on from sheet to sheet, so a tape laid along it shows up a bad join.
view RunningScale(from: Int, to: Int) {
  if from >= to { return }
  <path class="fine" d={ticks(from, to)}/>
  for mm in max(from, 1).ceil_div(50) * 50..max(to - 4, 0) by 50 {
    <text class="small middle station" x={mm} y="8">"{mm}"</text>
  }
}

// The slot is 1 mm wide, and its round end is centered on the wire.
view Notch(wire: Wire, job: Job, is_left: Bool) {
  diagonals = plumb_wires(job.layout()).filter(
    it => it.point.y != wire.point.y and (it.point.x > job.layout().center_line()) == is_left
  )
  x = if is_left { 7 } else { -33 }

  <g class="notch">
    <path class="cut waste" d="M-5 {notch_depth}L-.5 6V0a.5 .5 0 0 1 1 0V6L5 {notch_depth}"/>
    <circle class="wire" r="2.5"/>
    <path class="fine" d="M-5 0H5M0 -38V0"/>
    <text class="large" x={x} y="-23">{wire.name}</text>
    for i, other in trial_lines(job.survey.span) + diagonals {
      y = F64(i) * 4.4 - 17.0
      <text class="check" y={y}>
        <tspan x={x}>"to {other.name} "</tspan>
        <tspan class="flush" x={x + 26}>{figure(wire.point.distance_to(other.point))}</tspan>
      </text>
    }
  </g>
}

view RailCenter(job: Job, is_left: Bool) {
  outward = if is_left { -1.0 } else { 1.0 }
  section = rail_section(Spot { x: 0.0, y: 0.0 }, outward, job.lift.rail_height, job.lift.rail_foot)

  <polygon class="dashed" points={svg_points(section)}/>
  <path class="fine" d="M0 -49V12"/>
  <circle class="rail-center" r="2"/>
  <path class="solid" d="M0 0H2A2 2 0 0 0 0 -2ZM0 0H-2A2 2 0 0 0 0 2Z"/>
  <text class="small" class.flush={is_left} x={outward * 4.0} y="-1.5">"rail center"</text>
}

view CenterLine() {
  <path class="chain" d="M0 {notch_depth}V{-wire_line}"/>
  <text x="3" y="-3">"Center line"</text>
  <text class="small" x="3" y={notch_depth - 3}>"Front edge"</text>
}

view Crossing(pair: Pair) {
  <path class="chain crossing" d="M0 {notch_depth}V{-wire_line}"/>
  <path
    class="dashed"
    d="M{-notch_depth} {notch_depth}V{-wire_line}M{wire_line} {notch_depth}V{-wire_line}"
  />
  <text class="large" x="4" y="-15">{pair.line_name()}</text>
  <text class="small" x="4" y="-8.5">"{pair.title} board goes between the dashed lines,"</text>
  <text class="small" x="4" y="-4.5">"with its center line on the spine's."</text>
}

// A long distance has its figure at both ends, which are sheets apart.
view Check(dimension: Dimension, y: Int) {
  (from, to) = (to_mm(dimension.from), to_mm(dimension.to))
  places: List<F64> = if to - from > 200.0 { [from + 40.0, to - 40.0] } else { [(from + to) / 2.0] }

  <path class="fine" d="M{from} {y}H{to}"/>
  <path class="solid" d="M{from} {y}l4 -.7v1.4zM{to} {y}l-4 -.7v1.4z"/>
  for i, x in places key i {
    <text class="dimension middle" x={x} y={F64(y) - 1.8}>
      <tspan class="figure">{figure(dimension.to - dimension.from)}</tspan>
      " {dimension.label}"
    </text>
  }
}
