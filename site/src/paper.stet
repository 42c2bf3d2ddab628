// How a strip is divided among sheets. Each sheet has two join lines. She trims it at the left one,
// and lays that edge on the right one of the sheet before.
import json { Json }
import ./geometry { Tenths, half_of, tenths }

// Sizes are in millimeters, in landscape, and rounded down. `step` is from join line to join line.
pub table Paper | label: Str | width: Int | height: Int | step: Int {
  a4            | "A4"       | 297        | 210         | 250
  letter        | "Letter"   | 279        | 215         | 230
  a3            | "A3"       | 420        | 297         | 370
  tabloid       | "Tabloid"  | 431        | 279         | 380
}

pub Paper is Json

// The drawing runs on past each join line by this much, so two sheets overlap by twice that.
pub const bleed: Tenths = 100

// These are distances from the paper's left edge.
pub fn Paper.left_join(self) -> Tenths { half_of(@width - @step) }
pub fn Paper.right_join(self) -> Tenths { half_of(@width + @step) }

// Where a station is drawn on a strip's sheet number `piece`, counting from 0.
pub fn Paper.place(self, station: Tenths, piece: Int) -> Tenths {
  @left_join() + station - piece * tenths(@step)
}

pub fn Paper.pieces(self, length: Tenths) -> Int { length.ceil_div(tenths(@step)) }

// A tape laid along the pasted sheets runs from one mark to its sheet's right join, over any whole
// sheets between, and from the last sheet's left join to the other mark. It reads their true
// distance.
pub proof fn joins_are_true(paper: Paper, from: u32, from_piece: u16, to: u32, to_piece: u16) {
  claim paper.right_join()
      - paper.place(from, from_piece)
      + (to_piece - from_piece - 1) * (paper.right_join() - paper.left_join())
      + paper.place(to, to_piece)
      - paper.left_join()
    == to - from
}

// The harm: no part of a strip is trimmed away, left off the last sheet, or lost in the 12 mm at
// each end of the paper where a printer may not reach.
pub proof fn nothing_is_lost(paper: Paper, length: u32, station: u32) {
  require station < length

  spec piece = station / (10 * paper.step)
  claim piece < paper.pieces(length)
  claim paper.left_join() <= paper.place(station, piece) < paper.right_join()
  claim paper.left_join() - bleed >= 120 and paper.right_join() + bleed <= 10 * paper.width - 120
}

// I and O are left out, as on any drawing, since they look like figures.
const letters = "ABCDEFGHJKLMNPQRSTUVWXYZ"

pub fn sheet_letter(index: Size) -> Text {
  last = letters[index % letters.size..index % letters.size + 1]
  if index < letters.size { last } else { sheet_letter(index / letters.size - 1) + last }
}

expect [0, 8, 23, 24, 48].map(index => sheet_letter(index)) == ["A", "J", "Z", "AA", "BA"]
expect Set.of(List.filled_by(700, index => sheet_letter(index))).size == 700
expect Paper.a4.pieces(5000) == 2 and Paper.a4.pieces(5001) == 3
