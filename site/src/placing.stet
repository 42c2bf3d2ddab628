// What's beside the plan: whether the layout fits, and its position in figures.
import widgets/toasts
import ./centering { best_position }
import ./desk
import ./labeled { MmField }

pub view Status() {
  <div class="verdict" class.failing={not desk.verdict.fits()} role="status">
    count = desk.job.survey.landings.size
    if desk.verdict.fits() {
      <p>
        if count == 1 { "Fits the only landing" } else { "Fits all {count} landings" }
      </p>
    }
    for warning in desk.verdict.warnings() {
      <p class.long={warning.char_count() > 70}>{warning}</p>
    }
  </div>
}

pub view Placing() {
  live position = desk.layout.position

  <div class="placing">
    <MmField
      label="Car center, right of T1"
      kind={:position}
      mm={@position.across}
      on.enter={desk.change_setup(:move_across(value))}
    />
    <MmField
      label="Car sill, behind T1"
      kind={:position}
      mm={@position.back}
      on.enter={desk.change_setup(:move_back(value))}
    />
    <div class="actions">
      <button on.click={center()}>"Center the car"</button>
      <p class="hint">"Or drag it, with Shift for fine moves. Arrow keys move it 1 mm."</p>
    </div>
  </div>
}

fn center() {
  survey = desk.job.survey
  if best_position(survey, desk.job.lift) is none {
    if survey.landings.any(it => it.has_all_readings()) {
      return toasts.show("Measure T1 to T2 first.")
    }

    return toasts.show("Measure all four walls at a landing first.")
  }

  desk.change_setup(:center)
  if not desk.verdict.too_tight.is_empty() {
    toasts.show("No position leaves enough room at every landing.")
  } else if not desk.verdict.out_of_reach.is_empty() {
    toasts.show("No position is within reach at every landing.")
  }
}
