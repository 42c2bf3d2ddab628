import ./desk
import ./job_menu { JobMenu }

pub view Masthead() {
  <header class="masthead">
    <svg class="bob" viewBox="0 0 16 60" aria-hidden="true">
      <path d="M8 0V30M6 30h4v4H6zM6 34L1 39L8 59L15 39L10 34M1 39H15"/>
    </svg>
    <hgroup>
      <h1>"Plumb Line Template"</h1>
      <p class="hint">
        "Slide the car until it clears every floor, then print the template full size."
      </p>
    </hgroup>
    <nav class="tools" aria-label="Parts of the page">
      <a href="#measurements">"Measurements"</a>
      <a href="#sizes">"Car and rails"</a>
      <a href="#template">"Template"</a>
    </nav>
    <div class="tools">
      <JobMenu/>
      <button class="ghost" disabled={not desk.can_undo} on.click={desk.step_back()}>"Undo"</button>
      <button class="ghost" disabled={not desk.can_redo} on.click={desk.step_forward()}>
        "Redo"
      </button>
    </div>
  </header>
  if desk.is_unreadable {
    <p class="failing" role="alert">
      "The job saved in this browser couldn't be read, so this is the sample."
    </p>
  }
  if desk.is_unsaved {
    <p class="unsaved" role="alert">"Your changes couldn't be saved on this device."</p>
  }
}
