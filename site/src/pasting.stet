// A block of readings that she pastes from a spreadsheet.
import unicode
import ./survey { Landing, Name, Reading, Survey, Tape }

// The first cell goes to this landing and tape. A cell that's skipped is none, and leaves its
// reading missing, since she wouldn't have pasted over a figure that was right.
pub data Paste { landing: Name, tape: Tape, rows: List<List<Reading?>> }

// There's no telling which of the spreadsheet's rows a figure is in.
pub type UnclearRows {}

// It's none if the text isn't a block.
pub fn Paste.read(landing: Name, tape: Tape, text: Str) -> Paste? {
  if not text.has('\t') and not text.has('\n') { return none }

  // A quote may be a ditto mark, or may hold a cell's own line breaks and tabs.
  if text.has('"') { fail UnclearRows {} }

  // With no LF, a CR may be how this spreadsheet ends a row.
  if not text.has('\n') and (text.strip_suffix("\r") else text).has('\r') { fail UnclearRows {} }

  rows = text.lines().map(line => line.split('\t').list().map(cell => read_cell(cell)))
  Paste { landing, tape, rows }
}

fn read_cell(cell: Str) -> Reading? { Reading.of(try unicode.trim(cell).to_int()) }

// The landings that its rows would go to, as far as there are any.
pub fn Paste.landing_names(self, survey: Survey) -> List<Name> {
  top = survey.landings.find_where(it => it.name == @landing) else return []
  survey.landings[top..min(top + @rows.size, survey.landings.size)].map(it => it.name)
}

spec fn fits_from(paste: Paste, landings: [Landing], top: Int) -> Bool {
  0 <= top < landings.size
    and landings[top].name == paste.landing
    and top + paste.rows.size <= landings.size
    and every cells in paste.rows { Int(paste.tape) + cells.size - 1 <= Int(Tape.back_2) }
}

// The table's row that the block starts in, or none if it doesn't fit the table from there.
pub fn Paste.top_row(self, survey: Survey) -> Size? {
  claim if result is some(top) { fits_from(self, survey.landings, top) }
  claim result is not none
    or every top in 0..survey.landings.size { not fits_from(self, survey.landings, top) }

  top = try survey.landings.find_where(it => it.name == @landing)
  if @rows.size > survey.landings.size - top { return none }
  if @rows.any(cells => cells.size > Tape.all.size - Int(@tape)) { return none }
  top
}

// Each cell is where its place in the block puts it, and all outside the block is as it was.
pub spec fn is_pasted(paste: Paste, top: Int, was: [Landing], now: [Landing]) -> Bool {
  now.size == was.size and every row in 0..was.size {
    now[row].id == was[row].id and now[row].name == was[row].name and every tape: Tape {
      (down, across) = (row - top, Int(tape) - Int(paste.tape))
      now[row].reading(tape)
        == if 0 <= down < paste.rows.size and 0 <= across < paste.rows[down].size {
          paste.rows[down][across]
        } else {
          was[row].reading(tape)
        }
    }
  }
}

pub fn Paste.enter_in(self, edit survey: Survey) {
  claim survey.span == old survey.span
  claim if @top_row(old survey) is some(top) {
    is_pasted(self, top, old survey.landings, survey.landings)
  } else {
    identical(survey, old survey)
  }

  top = @top_row(survey) else return
  for down, cells in @rows {
    survey.landings[top + down] = with_cells(survey.landings[top + down], @tape, cells)
  }
}

fn with_cells(landing: Landing, first: Tape, cells: [Reading?]) -> Landing {
  proved require Int(first) + cells.size <= Tape.all.size
  claim result.id == landing.id and result.name == landing.name
  claim every tape: Tape {
    at = Int(tape) - Int(first)
    result.reading(tape) == if 0 <= at < cells.size { cells[at] } else { landing.reading(tape) }
  }

  var filled = landing
  for across, cell in cells {
    filled = filled.with_reading(Tape.all[Int(first) + across], cell)
  }

  filled
}

// What she's told of a block that fits this survey, which doesn't yet have it.
pub fn Paste.notice(self, survey: Survey, top: Size) -> Text {
  var pasted = 0, skipped = 0, emptied = 0
  for down, cells in @rows {
    for across, cell in cells {
      was = survey.landings[top + down].reading(Tape.all[Int(@tape) + across])
      if cell is none { skipped += 1 } else { pasted += 1 }
      if cell is none and was is not none { emptied += 1 }
    }
  }

  var notice = "Pasted {pasted.with_noun("reading")}"
  if skipped > 0 { notice.add(" and skipped {skipped.with_commas()}") }
  if emptied > 0 {
    notice.add(". Skipping emptied {emptied.with_noun("old reading")}")
  }

  "{notice}."
}
