// The lift's sizes, which she copies from its maker's drawing.
import ./desk
import ./labeled { MmField }
import ./lift { Setting }

live lift = desk.job.lift

fn resize(setting: Setting) { desk.change_setup(:resize(setting)) }

pub view Sizes() {
  <div class="sizes"><Car/><Rails/><Counterweight/><Room/><Limits/></div>
}

view Car() {
  <fieldset>
    <legend class="caps">"Car"</legend>
    <MmField label="Car width" mm={@lift.car_width} on.enter={resize(:car_width(value))}/>
    <MmField label="Car depth" mm={@lift.car_depth} on.enter={resize(:car_depth(value))}/>
    <MmField label="Door opening" mm={@lift.door_width} on.enter={resize(:door_width(value))}/>
    <MmField
      label="Sill to rail line"
      mm={@lift.rail_setback}
      on.enter={resize(:rail_setback(value))}
    />
  </fieldset>
}

view Rails() {
  <fieldset>
    <legend class="caps">"Rails"</legend>
    <MmField label="Gauge, tip to tip" mm={@lift.gauge} on.enter={resize(:gauge(value))}/>
    <MmField label="Rail height" mm={@lift.rail_height} on.enter={resize(:rail_height(value))}/>
    <MmField label="Rail foot" mm={@lift.rail_foot} on.enter={resize(:rail_foot(value))}/>
    <MmField
      label="Wire to rail tip"
      mm={@lift.wire_standoff}
      on.enter={resize(:wire_standoff(value))}
    />
  </fieldset>
}

view Counterweight() {
  <fieldset>
    <legend class="caps">"Counterweight"</legend>
    <label class="entry">
      "Has a counterweight"
      <input type="checkbox" checked={@lift.has_weight} on.change={resize(:has_weight(checked))}/>
    </label>
    if @lift.has_weight {
      <MmField
        label="Its rail gauge"
        mm={@lift.weight_gauge}
        on.enter={resize(:weight_gauge(value))}
      />
      <MmField
        label="Its thickness"
        mm={@lift.weight_depth}
        on.enter={resize(:weight_depth(value))}
      />
      <MmField
        label="Gap behind the car"
        mm={@lift.weight_gap}
        on.enter={resize(:weight_gap(value))}
      />
    }
  </fieldset>
}

view Room() {
  <fieldset>
    <legend class="caps">"Least clearance"</legend>
    <MmField label="At the sides" mm={@lift.side_room} on.enter={resize(:side_room(value))}/>
    <MmField label="At the front" mm={@lift.front_room} on.enter={resize(:front_room(value))}/>
    <MmField label="At the back" mm={@lift.back_room} on.enter={resize(:back_room(value))}/>
  </fieldset>
}

view Limits() {
  <fieldset>
    <legend class="caps">"Greatest reach"</legend>
    <MmField
      label="Car rail brackets"
      kind={:limit}
      mm={@lift.rail_limit}
      on.enter={resize(:rail_limit(value))}
    />
    <MmField
      label="Landing sills"
      kind={:limit}
      mm={@lift.sill_limit}
      on.enter={resize(:sill_limit(value))}
    />
    if @lift.has_weight {
      <MmField
        label="Counterweight brackets"
        kind={:limit}
        mm={@lift.weight_limit}
        on.enter={resize(:weight_limit(value))}
      />
    }
  </fieldset>
}
