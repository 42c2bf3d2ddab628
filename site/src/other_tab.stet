// Another tab may have changed the landings since this one drew its table. Her change could then go
// to another landing than the one that she saw, so it's refused.
import ./desk
import ./pasting { Paste }
import ./refusal { say_emptied, say_not_pasted, say_unchanged }
import ./survey { Landing, Name, Survey, Tape }

// What she's about to change, as she saw it.
pub type Seen = landing(Landing) | reading(Landing, Tape) | block(Paste, covering: List<Name>)

// Catches up with the other tabs. If what she saw is no longer there, this refuses her change, and
// returns true. A refused reading is emptied, if it can still be found.
pub fn refuse_if_stale(seen: Seen) -> Bool {
  desk.catch_up()
  if seen.is_still_in(desk.job.survey) { return false }

  match seen {
    :reading(landing, tape) if new_name(desk.job.survey, landing, tape) is some(name) => {
      say_emptied(tape.label_at(name), "Another tab has renamed landing {landing.name}.")
      desk.change_measurements(:record(name, tape, none))
    }
    :landing(landing) | :reading(landing, _) =>
      say_unchanged("Landing {landing.name}", "Another tab has removed or renamed it.")
    :block(_, _) => say_not_pasted("Another tab has changed the landings.")
  }

  true
}

fn Seen.is_still_in(self, survey: Survey) -> Bool {
  match self {
    :landing(landing) | :reading(landing, _) => survey.has_landing(landing.name)
    :block(block, covering) => block.landing_names(survey) == covering
  }
}

// The name under which a landing's reading now stands. The id alone wouldn't tell, since a removed
// landing's is used again.
fn new_name(survey: Survey, landing: Landing, tape: Tape) -> Name? {
  figure = try landing.reading(tape)
  survey.landings.first_where(it => it.id == landing.id and it.reading(tape) == figure)?.name
}
