// All that's printed for a job. Its fields can't be set elsewhere, so sheets can't be put together
// with the verdict of some other position.
import ./job { Job }
import ./paper { sheet_letter }
import ./strips { Strip }
import ./verdict { Verdict, has_room, judge }

// This is sheet number `piece`, from 0, of the `pieces` that make up its strip.
pub data Sheet { key letter: Text, strip: Strip, piece: Int, pieces: Int }

pub type Printout {
  pub readonly job: Job,
  pub readonly verdict: Verdict,
  pub readonly sheets: List<Sheet>,
}

pub fn Printout.new(job: Job) -> Printout {
  claim every landing in job.survey.landings {
    has_room(landing, job.layout(), job.survey.span) or result.verdict.too_tight.has(landing.name)
  }

  Printout { job, verdict: judge(job.survey, job.layout()), sheets: sheets_for(job) }
}

fn sheets_for(job: Job) -> List<Sheet> {
  var sheets = List<Sheet>()
  for strip in strips.for_layout(job.layout()) {
    pieces = job.paper.pieces(strip.length)
    for piece in 0..pieces {
      sheets.push(Sheet { letter: sheet_letter(sheets.size), strip, piece, pieces })
    }
  }

  sheets
}
