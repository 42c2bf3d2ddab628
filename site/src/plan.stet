// The shaft from above, with every landing's outline on top of the others.
import ./clearance { pinch, tightest }
import ./desk
import ./geometry { whole_figure }
import ./lift_drawing { LiftDrawing }
import ./numerals { Numeral }
import ./outline { Frame, Spot, corners, onto_wall, spot_of, svg_points }
import ./reach { longest }
import ./sliding
import ./survey { Side }
import ./verdict { name_landings }
import ./wires

live outlines =
  desk.job.survey.landings.map(it => (it.id, outline.of_landing(it, desk.job.survey.span)))

live shared_space = outline.shared_space(desk.job.survey)
live trial_lines = wires.trial_lines(desk.job.survey.span).map(it => spot_of(it.point))

// The left gap is drawn even when no landing has an outline.
live left_walls = desk.job.survey.landings.filter_map(it => Spot { x: -F64(try it.left), y: 0.0 })

// The frame goes by the saved position, so that it holds still during a drag.
live frame = Frame.around(
  @outlines.flat_map(it => it.1)
    + desk.job.layout().blocks().flat_map(corners)
    + @trial_lines
    + @left_walls,
  0.03,
)

pub view Plan() {
  <div class="plan">
    <svg
      id="plan"
      viewBox={@frame.view_box()}
      role="application"
      tabindex="0"
      aria-label="Plan of the shaft. The arrow keys move the car."
      class.held={desk.held_at is not none}
      on.pointerdown={sliding.grab(event)}
      on.pointermove={sliding.follow(event, @frame.size / event.width)}
      on.pointerup={sliding.release(event)}
      on.pointercancel={sliding.cancel()}
      on.keydown={sliding.press(event)}
    >
      <Shaft/>
      <LiftDrawing layout={desk.layout} text_size={@frame.size / 56.0}/>
      for side in Side.all { <Pinch side={side}/> }
      for i, spot in @trial_lines key i { <TrialLine name="T{i + 1}" spot={spot}/> }
    </svg>
    for side in Side.all { <Readout side={side}/> }
  </div>
}

view Shaft() {
  // The outlines of a tall shaft are paler, or they would merge into one black band.
  opacity = min(1.0, 12.0 / F64(@outlines.size + 1))

  for (id, spots) in @outlines key id { <polygon class="floor" points={svg_points(spots)}/> }
  <polygon class="shared" points={svg_points(@shared_space)}/>
  for (id, spots) in @outlines key id {
    <polygon
      class="outline"
      stroke-opacity={opacity}
      class.pointed={desk.pointed_out == id}
      points={svg_points(spots)}
    />
  }
}

// A dimension line across the tightest gap on one side.
view Pinch(side: Side) {
  worst = tightest(desk.job.survey, desk.layout, side) else return
  wall = worst.landings[0].wall(side, desk.job.survey.span) else return
  from = spot_of(pinch(desk.layout, wall).point)
  to = onto_wall(from, wall)

  <g class="pinch" class.failing={desk.layout.lift.is_short_of_room(side, worst.gap)}>
    <polyline points={svg_points([from, to])}/>
    <circle cx={from.x} cy={from.y} r={@frame.size / 320.0}/>
    <circle cx={to.x} cy={to.y} r={@frame.size / 320.0}/>
  </g>
}

view TrialLine(name: Str, spot: Spot) {
  <g class="trial" transform="translate({spot.x} {spot.y}) scale({@frame.size / 620.0})">
    <circle r="4"/>
    <path d="M-8 0H8M0 -8V8"/>
    <text y="-14" font-size="11">{name}</text>
  </g>
}

view Readout(side: Side) {
  live worst = tightest(desk.job.survey, desk.layout, side)
  live needed = desk.layout.lift.room_needed(side)
  live is_short = desk.layout.lift.is_short_of_room(side, @worst?.gap)

  <div class="readout {side.name}" class.failing={@is_short}>
    <h3 class="caps">{side.label}</h3>
    if @worst is some(worst) {
      <p class="gap"><Numeral number={worst.gap}/><small>" mm"</small></p>
      <div>
        <p class="where">{name_landings(worst.landings.map(it => it.name))}</p>
        <p class="need">
          if @is_short { "{@needed - worst.gap} short of {@needed}" } else { "needs {@needed}" }
        </p>
      </div>
    } else {
      <p class="need">"not measured"</p>
    }
    <LongestReach side={side}/>
  </div>
}

view LongestReach(side: Side) {
  worst = longest(desk.job.survey, desk.layout, side) else return
  lift = desk.layout.lift

  <div class="reach" class.failing={lift.is_over_limit(side, worst.length)}>
    <p>"reach {whole_figure(worst.length)}"</p>
    <p class="furthest">{name_landings(worst.landings.map(it => it.name))}</p>
    <p class="limit">
      if lift.limit(side) is some(most) { "limit {most}" } else { "no limit" }
    </p>
  </div>
}
