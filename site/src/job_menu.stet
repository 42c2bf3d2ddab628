// Starting another job, and keeping one in a file.
import browser
import json
import widgets/dialog
import widgets/menus { Menu, MenuItem }
import widgets/toasts
import ./desk
import ./job { Change, Job, sample_job }

// This keys the file field, so that the same file can be chosen twice.
var files_read = 0

// Undo brings the old job back, but not after a reload, so she's asked first.
fn replace_with(take next: Change) {
  desk.catch_up()
  if desk.job != sample_job {
    detail = "This browser keeps one job. To keep this one too, save it to a file first."
    if not await dialog.confirm("Replace the open job?", detail: detail, accept: "Replace") {
      return
    }
  }

  desk.change_measurements(next)
}

action start(next: Change) {
  skip if running

  await replace_with(next)
}

action open_file(file: File) {
  queue if running

  text = await Files.read_text(file)
  @files_read += 1
  opened = Job.from_file(text else "")
    else return toasts.show("That file isn't a job saved by this page.", kind: :error)
  await replace_with(:open(opened))
}

fn save_file() {
  name = if desk.job.title.is_blank() { "Shaft" } else { desk.job.title }
  Files.download(File([json.encode(desk.job)], "{name}.json"))
}

pub view JobMenu() {
  <Menu class="ghost">
    view label() { "Job" }
    <MenuItem on.click={start(:new_shaft)}>"Start a new shaft"</MenuItem>
    <MenuItem on.click={start(:open(sample_job))}>"Load the sample"</MenuItem>
    <MenuItem on.click={save_file()}>"Save to a file"</MenuItem>
  </Menu>
  <label class="button ghost open">
    "Open"
    <input
      class="sr-only"
      type="file"
      accept=".json"
      key={@files_read}
      on.change={for file in event.files { open_file(file) }}
    />
  </label>
}
