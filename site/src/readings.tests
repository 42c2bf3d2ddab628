import test_tabs { BrowserTab, css, open_tab }
import ./helpers {
  enter, gaps, notices, on_every_sheet, position, printed_stamps, pull, saved_job,
  tightest_landings, verdict_lines,
}

with test_tabs

fn readings(tab: BrowserTab) -> List<Text> {
  "87654321G".chars.list()
    .flat_map(name => Tape.all.map(tape => tab.value("{tape.label} at landing {name}")))
}

test "each column is the reading that its heading says" {
  set_time_limit(120s)
  (label, text, expected) = each(
    ("T1 left", "290", "34 64 107 68"),
    ("T2 right", "270", "50 32 107 68"),
    // 200 - 47 * 159 / 1100 - 124, at the car's left corner.
    ("T1 front", "200", "50 64 69 68"),
    // 243 - 43 * 1241 / 1100 - 124, at its right corner.
    ("T2 front", "200", "50 64 70 68"),
    // 1431 + 110 * 161 / 1100 - 1426, at the counterweight's left corner.
    ("T1 back", "1431", "50 64 107 21"),
    // 1548 - 110 * 921 / 1100 - 1426, at its right corner.
    ("T2 back", "1438", "50 64 107 29"),
  )

  tab = open_tab("/")
  enter(tab, "{label} at landing 5", text)
  expect gaps(tab).join(" ") == expected
  expect verdict_lines(tab) == ["Fails at landing 5"]
}

test "the table's headings are over their own readings" {
  tab = open_tab("/")
  for i, tape in Tape.all {
    expect tab.texts(css(".readings thead th"))[i + 1] == tape.label
    expect tab.count(css(".readings tr > :nth-child({i + 2}) [aria-label^='{tape.label}']")) == 9
  }
}

test "moving the car every way leaves the readings as they were" {
  tab = open_tab("/")
  enter(tab, "T1 left at landing 5", "333")
  before = readings(tab)
  expect before.size == 54 and before.has("333")
  pull(tab, 30.0, 20.0)
  tab.pointer_up()
  expect position(tab) != "541, -124"
  tab.press_in(css("#plan"), "shift+up")
  enter(tab, "Car center, right of T1", "9000")
  tab.click("Center the car")
  tab.click("Undo")
  tab.reload()
  expect readings(tab) == before and tab.value("T1 to T2") == "1100"
}

test "a new landing holds up the verdict until its readings are in" {
  tab = open_tab("/")
  tab.click("Add a landing above")
  expect verdict_lines(tab) == ["Readings missing at landing 9"]
  for i, text in ["306", "330", "260", "260", "1530", "1530"] {
    enter(tab, "{Tape.all[i].label} at landing 9", text)
  }

  expect verdict_lines(tab) == ["Fits all 10 landings"]
  expect tightest_landings(tab)[0] == "landings 9, 3"
  enter(tab, "T2 back at landing G", "")
  expect verdict_lines(tab) == ["Readings missing at landing G"]
}

test "a refused correction leaves the reading missing, until one Undo" {
  set_time_limit(120s)
  (text, reason) = each(
    ("280.5", "Enter a whole number of millimeters."),
    ("28o", "Enter a whole number of millimeters."),
    ("−5", "Enter 0 to 9999 mm."),
    ("10000", "Enter 0 to 9999 mm."),
  )

  tab = open_tab("/")
  enter(tab, "T1 left at landing 3", text)
  expect printed_stamps(tab) == on_every_sheet("Readings missing at landing 3")
  expect tab.value("T1 left at landing 3") == ""
  expect tab.is_visible("T1 left at landing 3 is now empty. {reason}")
  expect gaps(tab)[0] == "58" and tightest_landings(tab)[0] == "landing 2"
  tab.click("Undo")
  expect tab.value("T1 left at landing 3") == "306" and tab.is_disabled("Undo")
  expect gaps(tab)[0] == "50" and tightest_landings(tab)[0] == "landing 3"
  expect verdict_lines(tab) == ["Fits all 9 landings"]
}

test "a refused correction that's still in its field stamps the sheets" {
  tab = open_tab("/")
  tab.type("T1 left at landing 3", "280.5")
  expect printed_stamps(tab) == on_every_sheet("Readings missing at landing 3")
  tab.reload()
  expect tab.value("T1 left at landing 3") == ""
  enter(tab, "T1 left at landing 3", "280")
  expect gaps(tab)[0] == "24" and tightest_landings(tab)[0] == "landing 3"
  expect printed_stamps(tab) == on_every_sheet("Fails at landing 3")
}

test "a refused correction leaves T1 to T2 missing" {
  set_time_limit(120s)
  tab = open_tab("/")
  before = readings(tab)
  enter(tab, "T1 to T2", "1050.5")
  expect verdict_lines(tab) == ["T1 to T2 hasn't been measured"] and tab.value("T1 to T2") == ""
  expect tab.is_visible("T1 to T2 is now empty. Enter a whole number of millimeters.")
  expect gaps(tab) == ["50"] and tightest_landings(tab) == ["landing 3"]
  expect readings(tab) == before
  enter(tab, "T1 to T2", "1050")
  expect gaps(tab)[1] == "14" and tightest_landings(tab)[1] == "landing 7"
  expect printed_stamps(tab) == on_every_sheet("Fails at landings 8, 7, 6, G")
}

test "a repeated or blank name is refused" {
  set_time_limit(120s)
  tab = open_tab("/")
  before = readings(tab)
  enter(tab, "Name of landing 3", each("G", " "))
  tab.press("tab")
  expect readings(tab) == before and tab.is_disabled("Undo")
}

test "a landing's name that's too long or empty is refused, and she's told why" {
  set_time_limit(120s)
  refusal = "The name wasn't changed. Use 1 to 16 characters."
  tab = open_tab("/")
  for i, typed in ["Lower ground floor", ""] {
    enter(tab, "Name of landing 8", typed)
    expect tab.value("Name of landing 8") == "8"
      and notices(tab) == List<Text>.filled(i + 1, refusal)
  }

  enter(tab, "Name of landing 8", "LOWER BASEMENT 2")
  expect tab.value("T1 left at landing LOWER BASEMENT 2") == "372" and notices(tab).size == 2
}

test "a job's name that's too long is refused, and she's told why" {
  set_time_limit(120s)
  tab = open_tab("/")
  enter(tab, "Job name", "St Mary's Hospital, East Wing, Bed Lift 2")
  expect tab.value("Job name") == "Sample shaft"
  expect notices(tab) == ["The job's name wasn't changed. Use at most 40 characters."]
  enter(tab, "Job name", "St Marys Hospital, East Wing, Bed Lift 2")
  expect notices(tab).size == 1
  tab.reload()
  expect tab.value("Job name") == "St Marys Hospital, East Wing, Bed Lift 2"
}

test "a name that would be stamped just like another is refused" {
  tab = open_tab("/")
  enter(tab, "Name of landing G", "Level 0")
  enter(tab, "Name of landing 3", "Level  0")
  expect tab.is_visible("The name wasn't changed. There's already a landing named Level 0.")
  expect tightest_landings(tab)[0] == "landing 3"
}

test "a pasted name that looks like another, or like none, is refused" {
  tab = open_tab("/")
  enter(tab, "Name of landing 3", each("G\u{a0}", "\u{200e}"))
  enter(tab, "Car center, right of T1", "530")
  expect verdict_lines(tab) == ["Fails at landing 3"]
}

test "a removed landing stops counting, until Undo brings it back" {
  tab = open_tab("/")
  tab.click("Remove landing 3")
  expect gaps(tab)[0] == "58" and tightest_landings(tab)[0] == "landing 2"
  tab.click("Undo")
  expect gaps(tab)[0] == "50"
}

test "the span between the trial lines places the right wall" {
  tab = open_tab("/")
  enter(tab, "T1 to T2", "1050")
  expect gaps(tab)[..2] == ["50", "14"]
  tab.click("Center the car")
  expect tab.is_visible("No position leaves enough room at every landing.")
}

test "a landing can be measured or removed straight after it's renamed" {
  tab = open_tab("/")
  tab.type("Name of landing 3", "M")
  tab.press("tab")
  enter(tab, "T1 left at landing M", "280")
  expect verdict_lines(tab) == ["Fails at landing M"]
  tab.type("Name of landing M", "N")
  tab.click("Remove landing M")
  expect verdict_lines(tab) == ["Fits all 8 landings"]
}

test "the instructions say what's assumed of the side walls" {
  assumed = "Each side wall is taken to be square to the line from T1 to T2."
  expect open_tab("/").has_text(css("#measurements .hint"), assumed)
}

test "a landing's name loses its spare spaces and has to print, and the job's is only trimmed" {
  set_time_limit(120s)
  tab = open_tab("/")
  enter(tab, "Name of landing 3", "  Level   3 ")
  expect tab.value("Name of landing Level 3") == "Level 3"
  expect gaps(tab)[0] == "50" and tightest_landings(tab)[0] == "landing Level 3"
  enter(tab, "Name of landing 4", "\u{200e}")
  expect tab.value("Name of landing 4") == "4"
  expect notices(tab) == ["The name wasn't changed. None of it would print."]
  enter(tab, "Job name", "  Mill  Street ")
  expect tab.value("Job name") == "Mill  Street" and saved_job(tab)?.title == "Mill  Street"
}
