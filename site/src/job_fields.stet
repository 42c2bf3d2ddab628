// The job's name and T1 to T2, which stand beside the table of readings.
import ./desk
import ./entry
import ./job { Title }
import ./labeled { LabeledField, MmField }
import ./survey { Span }

pub view JobFields() {
  <LabeledField label="Job name" class="words" text={desk.job.title} on.enter={retitle(value)}/>
  <MmField
    label="T1 to T2"
    kind={:measurement}
    mm={desk.job.survey.span}
    on.enter={set_span(value)}
  />
}

fn retitle(typed: Str) {
  desk.change_setup(:retitle(entry.read<Title>(:name, "The job's name", typed) else return))
}

fn set_span(span: Span?) { desk.change_measurements(:set_span(span)) }
