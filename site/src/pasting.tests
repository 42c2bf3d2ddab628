import ./sample

fn rows_of(text: Str) -> List<List<Reading?>>? { Paste.read("8", :left, text)?.rows }

test "only text with a tab or a line break is a block" {
  expect rows_of(each("", "300", " 300 ", "300 310", "300,310", "300\r")) is none
  expect rows_of("300\t") == [[300, none]]
  expect rows_of(each("300\n", "300\r\n")) == [[300]]
}

test "just one final line break is ignored, and a blank line keeps its row" {
  expect rows_of("\n") == [[none]]
  expect rows_of("1\r\n\r\n") == [[1], [none]]
  expect rows_of("\n1\t2\n\n3") == [[none], [1, 2], [none], [3]]
}

test "a cell is a whole number from 0 to 9999, or it's skipped" {
  expect rows_of("0\t 9999 \t\u{a0}12\u{202f}\t007") == [[0, 9999, 12, 7]]
  bad = each("", " ", "n/a", "10000", "-1", "−5", "280.5", "1,548", "1 548", "3 mm", "9".repeat(30))
  expect rows_of("1\t{bad}\t3") == [[1, none, 3]]
}

test "a ditto mark quotes nothing, so the rows after it keep their places" {
  expect rows_of("\"\t1\n\"\t2\n3") == [[none, 1], [none, 2], [3]]
}

type Row = Int where 0 <= it <= 8
type Cells = List<Reading?> where 1 <= it.size <= 7
type Rows = List<Cells> where 1 <= it.size <= 10

// She types each cell into its own field, unless one of them has no field.
fn typed_by_hand(top: Row, first: Tape, rows: Rows) -> Survey {
  var survey = sample.shaft
  for down, cells in rows {
    for across, cell in cells {
      landing = survey.landings.get(top + down)?.name else return sample.shaft
      tape = Tape.all.get(Int(first) + across) else return sample.shaft
      survey.record(landing, tape, cell)
    }
  }

  survey
}

test "pasting a block is like typing each of its cells" (top: Row, first: Tape, rows: Rows) {
  (skipped, line_break) = (each("", "n/a"), each("\n", "\r\n"))
  lines = rows.map(cells => cells.map(cell => cell.map(mm => " {mm}") else skipped).join("\t"))
  paste = Paste.read(sample.shaft.landings[top].name, first, lines.join(line_break) + line_break)
    else panic("it has a line break")

  var survey = sample.shaft
  paste.enter_in(edit survey)
  expect survey == typed_by_hand(top, first, rows)
}

test "a block may reach the table's edges, but no cell may pass them, even a blank" {
  (landing, tape, text, top) = each<(Name, Tape, Text, Size?)>(
    ("1", Tape.back_1, "1\t2\n3\t4\n", 7),
    ("1", Tape.back_1, "1\t2\n3\t4\t", none),
    ("1", Tape.back_1, "1\t2\n3\t4\n\n", none),
    ("Gone", Tape.left, "1\n", none),
  )

  expect Paste.read(landing, tape, text)?.top_row(sample.shaft) == top
}
