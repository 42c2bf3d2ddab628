import test_tabs { css, open_tab }
import ./helpers {
  earlier_sample, enter, gaps, limit_labels, on_every_sheet, printed, printed_stamps, pull,
  tightest_landings, verdict_lines,
}

with test_tabs

test "the schedule follows the key, and has each landing's reaches, top down" {
  set_time_limit(120s)
  tab = open_tab("/")
  expect printed(tab, ".sheet-letter")[..3] == ["Key", "1", "A"]
  expect printed(tab, ".heading") == [
    "Left rail from back of rail foot to left wall",
    "Right rail from back of rail foot to right wall",
    "Sill D1 from wire D1 to front wall",
    "Sill D2 from wire D2 to front wall",
    "Counterweight W1 from wire W1 to back wall",
    "Counterweight W2 from wire W2 to back wall",
  ]

  expect printed(tab, ".reaches") == [
    "8 116 73 137 127 181 191",
    "7 109 64 126 121 187 194",
    "6 95 80 112 109 201 204",
    "5 82 98 120 123 191 187",
    "4 63 111 132 137 172 168",
    "3 50 129 146 152 159 153",
    "2 58 120 158 162 143 139",
    "1 73 105 150 147 154 158",
    "G 88 89 141 134 168 175",
  ]

  expect printed(tab, ".summary") == [
    "Shortest 50 64 112 109 143 139",
    "Longest 116 129 158 162 201 204",
    "Limit 150 150 180 180 230 230",
  ]
}

test "only the reaches that are over their limit are marked" {
  set_time_limit(120s)
  tab = open_tab("/")
  enter(tab, "Car rail brackets", "129")
  expect printed(tab, ".over").is_empty()
  enter(tab, "Car rail brackets", "119")
  expect printed(tab, "text.over") == ["129", "120"] and printed(tab, "rect.over").size == 2
}

test "an unknown reach is a dash, and one that starts beyond its wall has a minus sign" {
  set_time_limit(120s)
  tab = open_tab("/")
  enter(tab, "T2 front at landing 2", "")
  enter(tab, "T1 left at landing 1", "250")
  expect printed(tab, ".reaches")[6..8] == ["2 58 120 – – 143 139", "1 −6 105 150 147 154 158"]
  tab.click("Has a counterweight")
  expect printed(tab, ".heading").size == 4
  expect printed(tab, ".summary")
    == ["Shortest −6 64 112 109", "Longest 116 129 150 152", "Limit 150 150 180 180"]
}

test "a file from before there were limits opens with none, and still has its schedule" {
  set_time_limit(120s)
  tab = open_tab("/")
  tab.add_file("old.json", "application/json", earlier_sample(`"stet_version":2,"span":1100`).bytes)
  tab.type("Open", "old.json")
  expect limit_labels.all(label => tab.value(label) == "")
  expect verdict_lines(tab) == ["Fits all 9 landings"]
  expect printed(tab, ".step")[5].ends_with("at least 127 mm from the side walls.")
  expect printed(tab, ".summary") == [
    "Shortest 50 64 112 109 143 139",
    "Longest 116 129 158 162 201 204",
    "Limit" + " no limit".repeat(6),
  ]

  enter(tab, "Car rail brackets", "110")
  enter(tab, "T1 to T2", "")
  expect verdict_lines(tab) == ["Out of reach at landing 8", "T1 to T2 hasn't been measured"]
  expect printed(tab, ".reaches")[0] == "8 116 – – – – –"
  expect printed(tab, ".summary")[..2] == ["Shortest 50 – – – – –", "Longest 116 – – – – –"]
}

test "during a drag, the schedule is for the position that's printed" {
  set_time_limit(120s)
  tab = open_tab("/")
  enter(tab, "Car center, right of T1", "545")
  pull(tab, 10.0, 0.0)
  expect tab.value("Car center, right of T1") != "545"
  expect printed(tab, ".job")[1] == "Sample shaft · car at 545, −124"
  expect printed(tab, ".reaches")[0] == "8 120 69 137 127 181 191"
}

test "she can preview each sheet of the schedule, and the Print button counts them" {
  set_time_limit(120s)
  tab = open_tab("/")
  tab.click("Show the schedule")
  expect tab.count(css(".chosen .reaches")) == 9 and tab.is_visible("Print 24 sheets")
  for _ in 0..4 { tab.click("Add a landing above") }
  expect tab.is_visible("Print 25 sheets")
  expect printed(tab, ".sheet-letter")[..4] == ["Key", "1", "2", "A"]
  expect tab.count(css(".chosen .reaches")) == 12 and tab.count(css(".chosen .summary")) == 0
  tab.click("Show sheet 2 of the schedule")
  expect tab.texts(css(".chosen .reaches")) == ["G 88 89 141 134 168 175"]
  expect tab.texts(css(".chosen .summary"))[1] == "Longest 116 129 158 162 201 204"
  tab.click("Undo")
  expect tab.texts(css(".chosen .sheet-letter")) == ["Key"]
}

test "a shaft with no landings still has its schedule and its stamps, and can be given landings" {
  set_time_limit(120s)
  tab = open_tab("/")
  for label in ["Job", "Start a new shaft", "Remove landing 1"] { tab.click(label) }
  expect tab.is_visible("Add a landing, and type in its six readings.")
  expect printed_stamps(tab)
    == on_every_sheet("No landing has been measured T1 to T2 hasn't been measured")
  expect printed(tab, ".summary")
    == ["Shortest – – – – – –", "Longest – – – – – –", "Limit 150 150 180 180 230 230"]
  for label in ["Add a landing below", "Add a landing above"] { tab.click(label) }
  expect tab.texts(css(".profile .name")) == ["0", "-1"]
}

test "with D1 and W1 to the left of T1, clearances still round down and reaches up" {
  set_time_limit(120s)
  tab = open_tab("/")
  for label in ["Car center, right of T1", "Car sill, behind T1"] { enter(tab, label, "0") }

  // The front's is 233.45, and the row's last four are 264.73, 271.27, 38.90 and 33.10.
  expect gaps(tab) == ["-491", "605", "233", "-53"]
  expect tightest_landings(tab) == ["landing 3", "landing 7", "landing 6", "landing 2"]
  expect printed(tab, ".reaches")[5] == "3 −491 670 265 272 39 34"
}
