import widgets/dialog
import widgets/toasts
import ./desk
import ./how_to_measure { HowToMeasure }
import ./job_fields { JobFields }
import ./job_menu
import ./masthead { Masthead }
import ./placing { Placing, Status }
import ./plan { Plan }
import ./profile { Profile }
import ./readings { Readings }
import ./sizes { Sizes }
import ./template { PrintedSheets, Template }
import ./undo_keys

// No control asks to change a measurement, but for those that are there to enter one or open a job.
claim never uses desk.change_measurements except [
  readings.rename,
  readings.record,
  readings.paste,
  readings.add_landing,
  readings.remove,
  job_fields.set_span,
  job_menu.replace_with,
]

fn press(event: KeyEvent) {
  match undo_keys.press(event) else return {
    :undo => desk.step_back()
    :redo => desk.step_forward()
  }
}

view Page() {
  <div class="light" on.keydown={press(event)}>
    <div class="page">
      <Masthead/>
      <main>
        <section class="position" aria-label="Position">
          <Plan/>
          <aside><Placing/><Status/><Profile/></aside>
        </section>
        <section class="part" id="measurements">
          <header><h2>"Measurements"</h2><HowToMeasure/><JobFields/></header>
          <Readings/>
        </section>
        <section class="part" id="sizes">
          <header>
            <h2>"Car and rails"</h2>
            <p class="hint">
              "Copy these from the maker's drawing, in millimeters. The least clearance should leave "
              "room for the rail brackets and the landing doors."
            </p>
          </header>
          <Sizes/>
        </section>
        <section class="part template" id="template"><Template/></section>
      </main>
      <dialog.ConfirmDialog/>
      <toasts.ToastList/>
    </div>
    <PrintedSheets/>
  </div>
}
