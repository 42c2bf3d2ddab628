// Everything that the installer has entered for one shaft, and the ways in which she changes it.
import json { Json }
import ./centering { best_position }
import ./lift { Layout, Lift, Offset, Position, Setting }
import ./paper { Paper }
import ./pasting { Paste, is_pasted }
import ./sample
import ./survey { End, Landing, Name, Reading, Span, Survey, Tape, are_distinct }

pub type Title = Text where it.char_count() <= 40, "Use at most 40 characters."

pub data Job { title: Title, survey: Survey, lift: Lift, position: Position, paper: Paper }
pub Job is Json { is_saved = true }

pub const sample_job = Job {
  title: "Sample shaft",
  survey: sample.shaft,
  lift: sample.passenger_lift,
  position: sample.position,
  paper: :a4,
}

pub fn Job.from_file(text: Str) -> Job? {
  claim result
    == if json.try_decode<Job>(text) is some(job) and are_distinct(job.survey.landings) {
      some(job)
    } else {
      none
    }

  job = try json.try_decode<Job>(text)
  if job.survey.has_repeats() { return none }
  job
}

// The next shaft in a building usually takes the same lift, so its sizes are kept.
fn Job.for_new_shaft(self) -> Job {
  Job {
    ..self,
    title: "New shaft",
    survey: Survey { span: none, landings: [Landing { id: 0, name: "1" }] },
  }
}

// The harm: no measurement of one shaft can reach the next, which starts the same whatever they
// were.
pub proof fn new_shaft_forgets_the_last(job: Job, other: Survey) {
  claim identical(job.for_new_shaft(), Job { ..job, survey: other }.for_new_shaft())
}

pub fn Job.layout(self) -> Layout {
  claim result.lift == @lift and result.position == @position

  Layout { lift: @lift, position: @position }
}

// A change holds only what she entered, since another tab may have changed the rest. A landing goes
// by the name that she saw, since a removed landing's id is used again.
pub type Change =
  | move(Position)
  | move_across(Offset)
  | move_back(Offset)
  | nudge(across: i32, back: i32)
  | center
  | resize(Setting)
  | retitle(Title)
  | choose_paper(Paper)
  | set_span(Span?)
  | record(landing: Name, tape: Tape, reading: Reading?)
  | paste(Paste)
  | rename(landing: Name, to: Name)
  | add_landing(End)
  | remove_landing(Name)
  | new_shaft
  | open(Job)

pub fn Job.apply(edit self, change: Change) {
  // Moving the layout changes its position and nothing else.
  claim if change is :move(_) | :move_across(_) | :move_back(_) | :nudge(_, _) | :center {
    identical(self, Job { ..old self, position: @position })
  }

  claim if change is :move(position) { @position == position }
  claim if change is :center and @survey.span is none { @position == old @position }

  // The harm: nothing alters a measurement unless she set out to.
  claim identical(@survey, old @survey)
    or change is :set_span(_)
      | :record(_, _, _)
      | :paste(_)
      | :rename(_, _)
      | :add_landing(_)
      | :remove_landing(_)
      | :new_shaft
      | :open(_)

  // The harm: an entry leaves nothing of the figure that it replaces, and alters no other.
  claim if change is :set_span(span) {
    @survey.span == span and identical(@survey.landings, old @survey.landings)
  }

  claim if change is :record(name, tape, reading) {
    @survey.landings.size == old @survey.landings.size and every i in 0..@survey.landings.size {
      (was, now) = ((old @survey.landings)[i], @survey.landings[i])
      every other: Tape {
        now.reading(other)
          == if was.name == name and other == tape { reading } else { was.reading(other) }
      }
    }
  }

  // A block goes in whole, with each cell in its own place, or not at all.
  claim if change is :paste(paste) {
    if paste.top_row(old @survey) is some(top) {
      is_pasted(paste, top, old @survey.landings, @survey.landings)
    } else {
      identical(self, old self)
    }
  }

  // The harm: a paste never moves the car, or alters a size.
  claim if change is :paste(_) { identical(self, Job { ..old self, survey: @survey }) }

  claim @survey.span == old @survey.span or change is :set_span(_) | :new_shaft | :open(_)

  // The harm: a landing keeps all its readings through a change that isn't to them or to the whole
  // job.
  claim every was in old @survey.landings {
    match change {
      :new_shaft | :open(_) => true
      :paste(_) => @survey.has_landing(was.name)
      :record(name, _, _) | :remove_landing(name) => was.name == name or @survey.landings.has(was)
      :rename(_, to) =>
        @survey.landings.has(was) or @survey.landings.has(Landing { ..was, name: to })
      else => @survey.landings.has(was)
    }
  }

  // The harm: no change leaves her with a job that the page would refuse to read back.
  claim if are_distinct(old @survey.landings) and change is not :open(_) {
    are_distinct(@survey.landings)
  }

  match change {
    :move(position) => @position = position
    :move_across(across) => @position.across = across
    :move_back(back) => @position.back = back
    :nudge(across, back) =>
      @position = Position.nearest(@position.across + across, @position.back + back)
    :center => @position = best_position(@survey, @lift) else @position
    :resize(setting) => @lift.set(setting)
    :retitle(title) => @title = title
    :choose_paper(paper) => @paper = paper
    :set_span(span) => @survey.span = span
    :record(landing, tape, reading) => @survey.record(landing, tape, reading)
    :paste(paste) => paste.enter_in(edit @survey)
    :rename(landing, to) => @survey.rename(landing, to)
    :add_landing(end) => @survey.add_landing(end)
    :remove_landing(name) => @survey.landings.retain(landing => landing.name != name)
    :new_shaft => self = @for_new_shaft()
    :open(job) => self = job
  }
}
