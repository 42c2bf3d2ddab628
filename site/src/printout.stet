// All that's printed for a job. Its fields can't be set elsewhere, so sheets can't be put together
// with the verdict or the schedule of some other position.
import ./job { Job }
import ./paper { Paper, sheet_letter }
import ./schedule { Schedule }
import ./strips { Strip }
import ./verdict { Verdict, judge }
import ./geometry { Tenths }

// This is sheet number `piece`, from 0, of the `pieces` that make up its strip.
pub data Sheet { key letter: Text, strip: Strip, piece: Int, pieces: Int }

pub type Printout {
  pub readonly job: Job,
  pub readonly verdict: Verdict,
  pub readonly schedule: Schedule,
  pub readonly sheets: List<Sheet>,
}
  claim @verdict == judge(@job.survey, @job.layout())
  claim @schedule == Schedule(@job.survey, @job.layout())
  // Every sheet of every strip is there, once and in order.
  claim @sheets.map(piece_on)
    == strips.for_layout(@job.layout()).flat_map(strip => pieces_of(strip, @job.paper))

pub spec data Piece { strip: Strip, number: Int, out_of: Int }

pub spec fn piece_on(sheet: Sheet) -> Piece {
  Piece { strip: sheet.strip, number: sheet.piece, out_of: sheet.pieces }
}

// A strip takes just enough sheets to reach its end.
pub spec fn pieces_of(strip: Strip, size: Paper) -> [Piece] {
  count = (strip.length + 10 * size.step - 1) / (10 * size.step)
  range_list(0, count).map(number => Piece { strip, number, out_of: count })
}

pub fn Printout.new(job: Job) -> Printout {
  claim identical(result.job, job)

  Printout {
    job,
    verdict: judge(job.survey, job.layout()),
    schedule: Schedule(job.survey, job.layout()),
    sheets: sheets_for(job),
  }
}

fn sheets_for(job: Job) -> List<Sheet> {
  claim result.map(piece_on)
    == strips.for_layout(job.layout()).flat_map(strip => pieces_of(strip, job.paper))

  var sheets = List<Sheet>()
  all = strips.for_layout(job.layout())
  for at, strip in all {
    invariant sheets.map(piece_on) == all[..at].flat_map(it => pieces_of(it, job.paper))

    spec earlier = sheets.map(piece_on)
    pieces = job.paper.pieces(strip.length)
    for piece in 0..pieces {
      invariant sheets.map(piece_on) == earlier + pieces_of(strip, job.paper)[..piece]

      sheets.push(Sheet { letter: sheet_letter(sheets.size), strip, piece, pieces })
    }
  }

  sheets
}

// The harm: no point of a strip goes unprinted. It lies between the joins of one of the sheets.
pub proof fn every_station_is_printed(printout: Printout, strip: Strip, station: Tenths) {
  require strips.for_layout(printout.job.layout()).has(strip) and 0 <= station < strip.length

  spec step = 10 * printout.job.paper.step
  claim any sheet in printout.sheets {
    sheet.strip == strip and sheet.piece * step <= station < (sheet.piece + 1) * step
  }

  size = printout.job.paper
  wanted = pieces_of(strip, size)[station / step]
  prove strips.for_layout(printout.job.layout()).flat_map(it => pieces_of(it, size)).has(wanted)
}
