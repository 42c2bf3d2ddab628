import test_tabs { BrowserTab, css, open_tab, wait }
import ./helpers {
  gaps, longest_reaches, notices, on_every_sheet, open_with, printed_stamps, saved_job, tall_shaft,
  tightest_landings, verdict_lines,
}
import ./job { sample_job }
import ./sample

fn rows_of(text: Str) -> List<List<Reading?>>? { Paste.read("8", :left, text)?.rows }

test "only text with a tab or a line break is a block" {
  expect rows_of(each("", "300", " 300 ", "300 310", "300,310", "300\r")) is none
  expect rows_of("300\t") == [[300, none]]
  expect rows_of(each("300\n", "300\r\n")) == [[300]]
}

test "just one final line break is ignored, and a blank line keeps its row" {
  expect rows_of("\n") == [[none]]
  expect rows_of("1\r\n\r\n") == [[1], [none]]
  expect rows_of("\n1\t2\n\n3") == [[none], [1, 2], [none], [3]]
}

test "a cell is a whole number from 0 to 9999, or it's skipped" {
  expect rows_of("0\t 9999 \t\u{a0}12\u{202f}\t007") == [[0, 9999, 12, 7]]
  bad = each("", " ", "n/a", "10000", "-1", "−5", "280.5", "1,548", "1 548", "3 mm", "9".repeat(30))
  expect rows_of("1\t{bad}\t3") == [[1, none, 3]]
  expect rows_of("1,516\t306.0") == [[none, none]]
}

test "a straight double quote refuses a block, and no other kind does" {
  expect rows_of(each("\"\t1\n\"\t2\n3", "1\t12\"")) fails UnclearRows {}
  expect rows_of("“\t1\n”\t2\n'\t3") == [[none, 1], [none, 2], [none, 3]]
}

test "a block whose rows end in a lone CR is refused, unless it has only one" {
  expect rows_of(each("290\t383\r300\t372", "\t\r3\r")) fails UnclearRows {}
  expect rows_of("290\t383\r") == [[290, 383]]
}

type Row = Int where 0 <= it <= 8
type Cells = List<Reading?> where 1 <= it.size <= 7
type Rows = List<Cells> where 1 <= it.size <= 10

// She types each cell into its own field, unless one of them has no field.
fn typed_by_hand(top: Row, first: Tape, rows: Rows) -> Survey {
  var survey = sample.shaft
  for down, cells in rows {
    for across, cell in cells {
      landing = survey.landings.get(top + down)?.name else return sample.shaft
      tape = Tape.all.get(Int(first) + across) else return sample.shaft
      survey.record(landing, tape, cell)
    }
  }

  survey
}

test "pasting a block is like typing each of its cells" (top: Row, first: Tape, rows: Rows) {
  (skipped, line_break) = (each("", "n/a"), each("\n", "\r\n"))
  lines = rows.map(cells => cells.map(cell => cell.map(mm => " {mm}") else skipped).join("\t"))
  paste = Paste.read(sample.shaft.landings[top].name, first, lines.join(line_break) + line_break)
    else panic("it has a line break")

  var survey = sample.shaft
  paste.enter_in(edit survey)
  expect survey == typed_by_hand(top, first, rows)
}

table Piece | text: Str {
  word      | "redo"
  figure    | "280"
  quote     | "\""
  tab       | "\t"
  lf        | "\n"
  cr_lf     | "\r\n"
}

// A spreadsheet that's small enough to fit the table, so that a stray figure would show.
type SheetCell = List<Piece> where it.size <= 3
type SheetRow = List<SheetCell> where 1 <= it.size <= 3
type Spreadsheet = List<SheetRow> where 1 <= it.size <= 4

fn text_of(cell: SheetCell) -> Text { cell.map(piece => piece.text).join("") }

// Every spreadsheet quotes a cell that has a tab or a line break, and some one that has a quote.
fn as_copied(cell: SheetCell, quotes_quotes: Bool) -> Text {
  is_quoted = cell.any(it => it is :tab | :lf | :cr_lf or (it == :quote and quotes_quotes))
  if is_quoted { "\"" + text_of(cell).replace("\"", "\"\"") + "\"" } else { text_of(cell) }
}

// It's none if the text isn't a block, or is refused.
fn pasted_at_top(text: Str) -> Survey? {
  paste = try (Paste.read("8", :left, text) catch _ { none })
  var survey = sample.shaft
  paste.enter_in(edit survey)
  survey
}

test "a spreadsheet's figures go to their own rows' landings, or nowhere" (sheet: Spreadsheet) {
  (quotes_quotes, line_break) = (each(false, true), each("\n", "\r\n", "\r"))
  lines = sheet.map(cells => cells.map(cell => as_copied(cell, quotes_quotes)).join("\t"))
  if pasted_at_top(lines.join(line_break) + line_break) is some(survey) {
    var rows = List<Cells>()
    for cells in sheet {
      rows.push(cells.map(cell => Reading.of(try text_of(cell).trim().to_int())))
    }

    expect survey == typed_by_hand(0, :left, rows)
  } else {
    expect line_break == "\r"
      or sheet.any(cells => cells.any(cell => cell.any(it => it is not :word | :figure)))
  }
}

test "a block may reach the table's edges, but no cell may pass them, even a blank" {
  (landing, tape, text, top) = each<(Name, Tape, Text, Size?)>(
    ("1", Tape.back_1, "1\t2\n3\t4\n", 7),
    ("1", Tape.back_1, "1\t2\n3\t4\t", none),
    ("1", Tape.back_1, "1\t2\n3\t4\n\n", none),
    ("Gone", Tape.left, "1\n", none),
  )

  expect Paste.read(landing, tape, text)?.top_row(sample.shaft) == top
}

const does_not_fit = "Nothing was pasted. The block doesn't fit the table from here."
const emptied = sample.shaft.landings.map(it => Landing { id: it.id, name: it.name })

fn row(tab: BrowserTab, name: Str) -> Text {
  Tape.all.map(tape => tab.value("{tape.label} at landing {name}")).join(",")
}

test "the whole sample is pasted, undone, redone and saved" with test_tabs {
  set_time_limit(120s)
  tab = open_with(emptied)
  tab.paste(
    "T1 left at landing 8",
    [
      "372\t311\t262\t249\t1534\t1549\r\n",
      "365\t302\t251\t243\t1541\t1552\r\n",
      "351\t318\t236\t232\t1556\t1560\r\n",
      "338\t336\t243\t247\t1548\t1541\r\n",
      "319\t349\t255\t262\t1529\t1522\r\n",
      "306\t367\t268\t277\t1516\t1507\r\n",
      "314\t358\t281\t286\t1499\t1494\r\n",
      "329\t343\t274\t270\t1508\t1515\r\n",
      "344\t327\t266\t256\t1521\t1533\r\n",
    ].join(""),
  )

  expect notices(tab) == ["Pasted 54 readings."] and verdict_lines(tab) == ["Fits all 9 landings"]
  expect gaps(tab) == ["50", "64", "107", "68"]
  expect tightest_landings(tab) == ["landing 3", "landing 7", "landing 6", "landing 2"]
  tab.click("Undo")
  expect saved_job(tab)?.survey.landings == emptied and row(tab, "8") == ",,,,,"
  tab.click("Redo")
  tab.reload()
  expect saved_job(tab) == sample_job and row(tab, "8") == "372,311,262,249,1534,1549"
}

test "a block in the middle of the table alters only its own readings" with test_tabs {
  set_time_limit(120s)
  tab = open_tab("/")
  tab.paste("T1 left at landing 3", "290\t383\n300\t372")
  expect notices(tab) == ["Pasted 4 readings."]
  expect row(tab, "3") == "290,383,268,277,1516,1507"
  expect row(tab, "2") == "300,372,281,286,1499,1494"
  expect gaps(tab)[0] == "34" and tightest_landings(tab)[0] == "landing 3"
  expect longest_reaches(tab)[1] == "reach 145 landing 3 limit 150"
  expect printed_stamps(tab) == on_every_sheet("Fails at landing 3")
  tab.click("Undo")
  expect saved_job(tab) == sample_job and tab.is_disabled("Undo")
}

test "a column is pasted, and its final line break adds no row" with test_tabs {
  tab = open_tab("/")
  tab.paste("T1 back at landing 6", "1470\n 1548 \n1529\n")
  expect notices(tab) == ["Pasted 3 readings."] and tab.value("T1 back at landing 3") == "1516"
  expect verdict_lines(tab) == ["Fits all 9 landings"]
  expect gaps(tab)[3] == "57" and tightest_landings(tab)[3] == "landing 6"
  expect longest_reaches(tab)[3] == "reach 194 landing 7 limit 230"
}

test "a block's first cell takes the place of what's half typed" with test_tabs {
  set_time_limit(120s)
  (tab, field) = (open_tab("/"), "T1 left at landing G")
  tab.type(field, "12")
  tab.paste(field, "300\n")
  expect notices(tab) == ["Pasted 1 reading."]
  expect tab.value(field) == "300" and tab.is_focused(field)
  tab.press("tab")
  expect tab.value(field) == "300"
  expect gaps(tab)[0] == "44" and tightest_landings(tab)[0] == "landing G"
  tab.click("Undo")
  expect tab.value(field) == "344" and tab.is_disabled("Undo")
}

test "what's half typed goes, even if the block changes nothing" with test_tabs {
  (tab, field) = (open_tab("/"), "T1 left at landing G")
  tab.type(field, "12")
  tab.paste(field, "344\t327")
  expect tab.value(field) == "344"
  tab.press("tab")
  expect row(tab, "G") == "344,327,266,256,1521,1533" and tab.is_disabled("Undo")
}

test "cells that aren't readings are skipped, and the rest keep their places" with test_tabs {
  tab = open_with(emptied[6..8])
  tab.paste("T1 left at landing 2", "338\tn/a\t243\t247\t1548\t1541\n329\t343\t\t10000\t1508\t1515")

  expect notices(tab) == ["Pasted 9 readings and skipped 3."]
  expect row(tab, "2") == "338,,243,247,1548,1541" and row(tab, "1") == "329,343,,,1508,1515"
  expect gaps(tab) == ["73", "105", "118", "83"]
  expect tightest_landings(tab) == ["landing 1", "landing 1", "landing 2", "landing 1"]
  expect verdict_lines(tab) == ["Readings missing at landings 2, 1"]
}

test "nothing goes by a reading that a skipped cell was pasted over" with test_tabs {
  set_time_limit(120s)
  (tab, field) = (open_tab("/"), "T1 left at landing 3")
  tab.type(field, "12")
  tab.paste(field, "{each("280.5", "")}\t366")
  expect notices(tab) == ["Pasted 1 reading and skipped 1. Skipping emptied 1 old reading."]
  expect printed_stamps(tab) == on_every_sheet("Readings missing at landing 3")
  expect row(tab, "3") == ",366,268,277,1516,1507"
  tab.click("Undo")
  expect saved_job(tab) == sample_job and tab.is_disabled("Undo")
}

test "a block that doesn't fit isn't pasted, and a short row stops short" with test_tabs {
  set_time_limit(120s)
  tab = open_with(emptied)
  tab.paste("T2 back at landing 8", "1500\t1510")
  expect notices(tab) == [does_not_fit]
  wait(20s)
  tab.paste("T1 left at landing G", "300\n310")
  expect notices(tab) == [does_not_fit]
  tab.press("tab")
  expect saved_job(tab)?.survey.landings == emptied and tab.is_disabled("Undo")
  tab.paste("T1 left at landing 1", "300\t310\t250\n320")
  expect row(tab, "1") == "300,310,250,,," and row(tab, "G") == "320,,,,,"
}

test "a block that's refused leaves the readings, and what she was typing" with test_tabs {
  set_time_limit(120s)
  (tab, field) = (open_tab("/"), "T1 left at landing G")
  tab.type(field, "340")
  tab.paste(field, each("n/a\t5\n310", "5\t\""))
  tab.press("tab")
  expect row(tab, "G") == "340,327,266,256,1521,1533"
}

const has_quote = "Nothing was pasted. Take any quotes and line breaks out of the cells."

test "a block with a quote isn't pasted, and goes in once the quote is out" with test_tabs {
  set_time_limit(120s)
  (tab, field) = (open_with(sample.shaft.landings), "T1 left at landing 4")
  for text in [
    "\"n/a\nredo\"\n280\n314\n",
    "319\t349\t255\t262\t1529\t\"n/a\nredo\"\r\n280\t367\t268\t277\t1516\t1507\r\n",
    "319\n\"\n314\n",
    // This one wouldn't fit either.
    "1\t2\t3\t4\t5\t6\t7\"",
  ] {
    tab.paste(field, text)
    expect notices(tab) == [has_quote] and tab.value(field) == "319"
    expect saved_job(tab) == sample_job and tab.is_disabled("Undo")
    wait(20s)
  }

  tab.paste(field, "n/a\n280\n314\n")
  expect ["4", "3", "2", "1"].map(it => tab.value("T1 left at landing {it}"))
    == ["", "280", "314", "329"]
  expect verdict_lines(tab) == ["Fails at landing 3", "Readings missing at landing 4"]
}

test "a block reaches rows that are out of sight" with test_tabs {
  set_time_limit(120s)
  tab = open_with(tall_shaft(60, like: emptied[0]))
  rest = "\t336\t243\t247\t1548\t1541"
  scroller = tab.bounding_box(css("#readings"))
  expect tab.bounding_box("T1 left at landing 1").y > scroller.y + scroller.height
  tab.paste("T1 left at landing 60", "338{rest}\n".repeat(59) + "280{rest}")
  expect notices(tab) == ["Pasted 360 readings."] and verdict_lines(tab) == ["Fails at landing 1"]
  expect gaps(tab)[0] == "24" and tightest_landings(tab)[0] == "landing 1"
}

test "other text, and other fields, paste as text" with test_tabs {
  set_time_limit(120s)
  (field, text) = each(
    ("T1 left at landing 3", "90"),
    ("T1 left at landing 3", "90\""),
    ("T1 to T2", "90\t"),
    ("Car width", "90\t"),
    ("Job name", "90\t7"),
  )

  tab = open_tab("/")
  tab.type(field, "2")
  tab.paste(field, text)
  expect tab.value(field) == "2{text}" and notices(tab).is_empty() and tab.is_disabled("Undo")
}

test "a sentence by the table says that she can paste" with test_tabs {
  expect open_tab("/").has_text(css(".readings .hint"), "You can paste a block of readings")
}
