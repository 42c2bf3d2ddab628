import ./desk

pub view Masthead() {
  <header class="masthead">
    <svg class="bob" viewBox="0 0 16 60" aria-hidden="true">
      <path d="M8 0V30M6 30h4v4H6zM6 34L1 39L8 59L15 39L10 34M1 39H15"/>
    </svg>
    <hgroup>
      <h1>"Plumb Line Template"</h1>
      <p class="hint">
        "Slide the car until it clears every floor, then print the template full size."
      </p>
    </hgroup>
    <div class="tools">
      <button class="ghost" disabled={not desk.can_undo} on.click={desk.step_back()}>"Undo"</button>
      <button class="ghost" disabled={not desk.can_redo} on.click={desk.step_forward()}>
        "Redo"
      </button>
    </div>
  </header>
}
