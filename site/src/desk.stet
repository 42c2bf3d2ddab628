// The job that's open, and what the installer is doing with it.
import storage
import extra/undo { History }
import ./job { Change, Job, sample_job }
import ./lift { Layout, Position }
import ./verdict { judge }

live saved = storage.slot(
  "job",
  sample_job,
  from_text: Job.from_file,
  area: :unsent,
  shows_notice: false,
  on.outside_change: forget_history(),
)

var history = History<Job>.new()

pub live job = @saved.value
pub live is_unreadable = @saved.is_unreadable
pub live is_unsaved = @saved.has_failed

// Where the car is while it's being dragged. The job changes only when she lets go.
pub var held_at: Position? = none

// The id of the landing whose outline is picked out in the plan.
pub var pointed_out: u32? = none

pub live layout = Layout { lift: @job.lift, position: @held_at else @job.position }
pub live verdict = judge(@job.survey, @layout)
pub live can_undo = @history.can_undo()
pub live can_redo = @history.can_redo()

// Changes the position, a size, the job's name or the paper. It never alters a measurement.
pub fn change_setup(change: Change) {
  proved require change is :move(_)
    | :move_across(_)
    | :move_back(_)
    | :nudge(_, _)
    | :center
    | :resize(_)
    | :retitle(_)
    | :choose_paper(_)

  save(change)
}

// Makes a change that may alter measurements. A claim in app.stet lists the controls that may ask.
pub fn change_measurements(change: Change) { save(change) }

fn save(change: Change) {
  @held_at = none
  catch_up()
  before = copy @job
  @saved.change(it => it.apply(change))
  if @job != before { @history.record(before) }
}

pub fn hold(position: Position?) { @held_at = position }
pub fn point_out(id: u32?) { @pointed_out = id }

pub fn step_back() {
  // A drag isn't in the history until she lets go, so the last step there may be a reading.
  if @held_at is not none { return hold(none) }
  catch_up()
  var earlier = copy @job
  if @history.undo(edit earlier) { restore(earlier) }
}

pub fn step_forward() {
  catch_up()
  var later = copy @job
  if @history.redo(edit later) { restore(later) }
}

fn restore(version: Job) {
  @held_at = none
  @saved.set(version)
}

// News of another tab's save can come late, and until it does, the job and its history are stale.
pub fn catch_up() { @saved.read_again() }

// Otherwise Undo would erase what another tab has saved.
fn forget_history() { @history.clear() }
