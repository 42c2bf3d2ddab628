// The four walls from top to bottom, each beside a dotted plumb line that marks the least
// clearance allowed. A wall that crosses its line fails at that landing.
import ./clearance { gap_on, tightest }
import ./desk
import ./geometry { whole_figure }
import ./outline { Spot, svg_points }
import ./reach { reach_on }
import ./survey { Landing, Side }

const name_width = 56.0
const column_width = 82.0
const graph_width = 46.0
const heading_height = 26.0

live landings = desk.job.survey.landings
live row_height = (380.0 / F64(max(@landings.size, 1))).clamp(15.0, 40.0)
live height = heading_height + @row_height * F64(@landings.size)

// All four walls share one scale. It only widens for a large gap, so a small move shows as a move.
live spares = Side.all.flat_map(side => gaps_on(side).filter_map(gap => (try gap) - needed(side)))
live least_spare = min(@spares.min() else 0, -10)
live most_spare = max(@spares.max() else 0, 100)

fn needed(side: Side) -> Int { desk.layout.lift.room_needed(side) }

fn gaps_on(side: Side) -> List<Int?> {
  @landings.map(landing => gap_on(landing, side, desk.layout, desk.job.survey.span))
}

fn is_side_out_of_reach(landing: Landing, side: Side) -> Bool {
  desk.layout.lift.is_over_limit(side, reach_on(landing, side, desk.layout, desk.job.survey.span))
}

fn x_of(spare: Int) -> F64 {
  graph_width * F64(spare - @least_spare) / F64(@most_spare - @least_spare)
}

fn y_of(row: Int) -> F64 { heading_height + (F64(row) + 0.5) * @row_height }

pub view Profile() {
  width = name_width + 4.0 * column_width

  <figure class="profile">
    <svg viewBox="0 0 {width} {@height}" on.pointerleave={desk.point_out(none)}>
      for row, landing in @landings {
        <g
          class="landing"
          class.pointed={desk.pointed_out == landing.id}
          tabindex="0"
          role="img"
          aria-label="Outline of landing {landing.name}"
          on.pointerenter={desk.point_out(landing.id)}
          on.focus={desk.point_out(landing.id)}
          on.blur={desk.point_out(none)}
        >
          <rect y={y_of(row) - @row_height / 2.0} width={width} height={@row_height}/>
          <text
            class="name"
            y={y_of(row)}
            font-size={min(12.0, 90.0 / F64(landing.name.char_count()))}
          >
            {landing.name}
          </text>
        </g>
      }
      for side in Side.all { <WallProfile side={side}/> }
    </svg>
    <figcaption class="hint">
      "Clearance by landing. The dotted line is the least allowed."
      if not desk.verdict.out_of_reach.is_empty() { " A box marks a side that's out of reach." }
    </figcaption>
  </figure>
}

view WallProfile(side: Side) {
  gaps = gaps_on(side)
  worst = tightest(desk.job.survey, desk.layout, side)?.gap
  spots = List.filled_by(gaps.size, row => gaps[row].map(gap => Spot {
    x: x_of(gap - needed(side)),
    y: y_of(row),
  }))

  left = name_width + F64(Int(side) + 1) * column_width - graph_width

  <g class="wall {side.name}" transform="translate({left} 0)">
    <text class="caps" x={x_of(0)} y="10">{side.label}</text>
    <path class="limit" d="M{x_of(0)} {heading_height}V{@height}"/>
    <polyline points={svg_points(spots.filter_map(spot => spot))}/>
    for row, measured in gaps key row {
      if measured is some(gap) and spots[row] is some(spot) {
        <g class.worst={gap == worst} class.failing={desk.layout.lift.is_short_of_room(side, gap)}>
          <text class="gap" x="-5" y={spot.y}>{whole_figure(gap)}</text>
          <circle cx={spot.x} cy={spot.y} r={if gap == worst { 3.0 } else { 1.5 }}/>
        </g>
        if is_side_out_of_reach(@landings[row], side) {
          <path
            class="too-far"
            d="M-2.5 {spot.y - 6.5}v13h{-5 - 7 * whole_figure(gap).char_count()}v-13z"
            role="img"
            aria-label="{side.label} is out of reach at landing {@landings[row].name}"
          />
        }
      } else {
        <text class="gap" x="-5" y={y_of(row)}>"–"</text>
      }
    }
  </g>
}
