// The first sheet, which shows how the boards go together and lists every check distance.
import ./clearance { tightest }
import ./geometry { figure, to_mm, whole_figure }
import ./job { Job }
import ./lift { Lift }
import ./outline { Frame, Spot, corners, spot_of, svg_points }
import ./printout { Printout }
import ./sheet { Leaf }
import ./strips { Strip, board_width, wire_line }
import ./survey { Side }
import ./wires { Wire, least_wire_to_wall, most_wire_to_wall, plumb_wires, trial_lines }

pub const key_letter = "Key"

fn steps(lift: Lift) -> List<Text> {
  least = least_wire_to_wall(lift)
  at_most = most_wire_to_wall(lift).map(most => " and at most {most} mm") else ""
  [
    "Check the ruler on each sheet. Join the sheets in order, and check the joins with a tape.",
    "Paste each strip to a board with a dry or spray glue, since wet glue stretches paper.",
    "Drill 1 mm at each wire's circle, and saw out its notch.",
    "Fix the boards across the spine, notches to the front, and check the diagonals.",
    "Set the frame in the shaft by the distances to T1 and T2, and hang the wires. "
      + "Trim any board that meets a wall or a trial line.",
    "At every landing, check that R1 and R2 are at least {least} mm{at_most} from the side walls.",
  ]
}

fn all_wires(job: Job) -> List<Wire> { trial_lines(job.survey.span) + plumb_wires(job.layout()) }

pub view KeySheet(printout: Printout) {
  size = printout.job.paper

  <Leaf
    printout={printout}
    letter={key_letter}
    title="Plumb line template"
    note="Seen from above, with the doors at the bottom. Only the ruler on this sheet is full size."
  >
    <g transform="translate({to_mm(size.left_join())} 42)"><Assembly printout={printout}/></g>
    <g transform="translate({to_mm(size.right_join()) - 112.0} 46)">
      <Distances wires={all_wires(printout.job)}/>
      <g transform="translate(0 66)"><WorstClearances job={printout.job}/></g>
    </g>
    for i, step in steps(printout.job.lift) key i {
      <text class="step" x={to_mm(size.left_join())} y={153 + 5 * i}>"{i + 1}. {step}"</text>
    }
  </Leaf>
}

fn ends_of(strip: Strip) -> List<Spot> {
  (start, length) = (spot_of(strip.start), to_mm(strip.length))
  if strip.runs_back { return [start, Spot { ..start, y: start.y - length }] }
  [start, Spot { ..start, x: start.x + length }]
}

view Assembly(printout: Printout) {
  job = printout.job
  space = outline.shared_space(job.survey)
  spots =
    space + job.layout().blocks().flat_map(corners) + all_wires(job).map(it => spot_of(it.point))
  frame = Frame.around(spots + printout.sheets.flat_map(it => ends_of(it.strip)), 0.01)
  unit = frame.size / 104.0

  <svg
    class="assembly"
    width="104"
    height="104"
    viewBox={frame.view_box()}
    font-size={2.6 * unit}
    stroke-width={0.18 * unit}
  >
    <polygon points={svg_points(space)}/>
    // The spine is the last strip, and lies under the others.
    for index, sheet in reverse printout.sheets {
      if sheet.piece > 0 { continue }
      strip = sheet.strip
      start = spot_of(strip.start)
      <g
        class="board"
        transform="translate({start.x} {start.y}) rotate({if strip.runs_back { -90 } else { 0 }})"
      >
        <rect y={-wire_line} width={to_mm(strip.length)} height={board_width}/>
        <text x="190" y="-14">
          "{strip.title}, {sheet.letter}–{printout.sheets[index + sheet.pieces - 1].letter}"
        </text>
      </g>
    }
    for wire in all_wires(job) {
      spot = spot_of(wire.point)
      <circle class="solid" cx={spot.x} cy={spot.y} r={0.6 * unit}/>
      <text class="middle" x={spot.x} y={spot.y - 1.4 * unit}>{wire.name}</text>
    }
  </svg>
}

// A triangle of figures, as in a road atlas.
view Distances(wires: [Wire]) {
  <text>"Check distances, mm"</text>
  <path d="M0 2.5H112"/>
  for i in 1..wires.size {
    <text class="flush" x={7 + 15 * i} y="9">{wires[i - 1].name}</text>
    <text class="distances" y={10 + 6 * i}>
      {wires[i].name}
      for column, other in wires[..i] {
        <tspan class="flush" x={22 + 15 * column}>
          " {figure(wires[i].point.distance_to(other.point))}"
        </tspan>
      }
    </text>
  }
}

view WorstClearances(job: Job) {
  <text>"Worst clearances, mm"</text>
  <path d="M0 2.5H112"/>
  for i, side in Side.all key i {
    <text class="worst" y={9 + 6 * i}>
      {side.label}
      if tightest(job.survey, job.layout(), side) is some(worst) {
        others = worst.landings.size - 1
        <tspan class="flush" x="22">" {whole_figure(worst.gap)}"</tspan>
        <tspan x="28">" needs {job.lift.room_needed(side)}"</tspan>
        <tspan x="50">
          " at landing {worst.landings[0].name}" if others > 0 { " and {others} more" }
        </tspan>
      } else {
        <tspan x="28">" not measured"</tspan>
      }
    </text>
  }
}
