import test_tabs { becomes_true, css, open_tab }
import ./helpers {
  earlier_sample, enter, gaps, notices, on_every_sheet, open_with, position, printed,
  printed_stamps, tall_shaft, tightest_landings, unlimited_job, verdict_lines, with_widest_names,
}
import ./job { sample_job }
import ./lift { Position }
import ./survey { Landing, Tape }

with test_tabs

test "the example in README.md gives the figures that it shows" {
  set_time_limit(120s)
  tab = open_tab("/")
  expect position(tab) == "541, -124" and tab.value("T1 left at landing 3") == "306"
  expect gaps(tab) == ["50", "64", "107", "68"] and verdict_lines(tab) == ["Fits all 9 landings"]

  enter(tab, "T1 left at landing 3", "290")
  expect gaps(tab)[0] == "34" and tab.texts(css(".readout .need"))[0] == "6 short of 40"
  expect verdict_lines(tab) == ["Fails at landing 3"]
  expect printed_stamps(tab) == on_every_sheet("Fails at landing 3")

  // The side walls now leave room from 547 to 565.
  tab.click("Center the car")
  expect position(tab) == "556, -124" and gaps(tab) == ["49", "49", "107", "68"]
  expect verdict_lines(tab) == ["Fits all 9 landings"] and printed_stamps(tab) == ""
  expect tab.is_visible("Print 24 sheets")
  expect printed(tab, ".sheet-letter").join(" ")
    == "Key 1 A B C D E F G H J K L M N P Q R S T U V W X"
}

test "the page fits a phone, with every reading in full" {
  tab = open_tab("/")
  tab.resize(360, 740)
  expect not tab.overflows_horizontally(css("html"))
  expect tab.bounding_box(css("#plan")).width > 300.0
  expect not tab.overflows_horizontally("T1 back at landing 6")
}

test "on a small phone, each of the 54 readings shows whole" {
  set_time_limit(120s)
  tab = open_tab("/")
  for tape in Tape.all { enter(tab, "{tape.label} at landing 3", "8888") }
  tab.focus("Job name")
  fields = css(".readings input:not(.name)")
  for width in [320, 340, 360] {
    tab.resize(width, 740)
    expect tab.count(fields) == 54 and not tab.overflows_horizontally(fields)
    expect not tab.overflows_horizontally(css("html"))
  }
}

// A tall shaft's table has a scroll bar, and the layout changes after 704 and 1088 px.
test "at any width from 320 px, every field shows all of its longest figure" {
  set_time_limit(120s)
  var widest = Landing { id: 0, name: "1" }
  for tape in Tape.all { widest = widest.with_reading(tape, 8888) }
  var job = sample_job
  job.survey.span = 8888
  job.position = Position { across: -20_000, back: -20_000 }
  tab = open_with(with_widest_names(tall_shaft(each(1, 30), like: widest)), job: job)

  figures = css("input[inputmode]")
  for width in [320, 325, 330, 335, 345, 350, 355, 375, 390, 430, 600, 704, 705, 1088, 1089, 1920] {
    tab.resize(width, 740)
    expect tab.count(figures) >= 26 and not tab.overflows_horizontally(figures)
    expect not tab.overflows_horizontally(css("html"))
  }
}

test "the worst of 120 landings counts, though its row is out of sight" {
  set_time_limit(120s)
  var landings = tall_shaft(120)
  for i, edit landing in landings { landing.left = 414 - i }
  tab = open_with(landings, job: unlimited_job)
  expect gaps(tab)[0] == "39" and verdict_lines(tab) == ["Fails at landing 1"]
  tab.click("Center the car")
  expect verdict_lines(tab) == ["Fits all 120 landings"]
  tab.click("Add a landing below")
  expect becomes_true(2s, () => tab.is_visible("Name of landing 0"))
  expect tab.is_focused("Name of landing 0")
}

// Earlier versions saved the last shaft's T1 to T2 with a new shaft, as a stand-in.
test "nothing that's shown or printed goes by a T1 to T2 that she hasn't measured" {
  set_time_limit(120s)
  saved = earlier_sample(`"has_span":false,"span":` + each("200", "1100", "9999"))
  tab = open_tab("/")
  tab.store(:unsent, "job", saved)
  expect tab.value("T1 to T2") == "" and verdict_lines(tab) == ["T1 to T2 hasn't been measured"]
  expect gaps(tab) == ["50"] and tightest_landings(tab) == ["landing 3"]
  expect tab.texts(css(".profile .gap")).join(" ")
    == "116 109 95 82 63 50 58 73 88" + " –".repeat(27)
  expect tab.count(css("#plan :is(.floor, .shared, .outline)[points='']")) == 19
  expect tab.texts(css("#plan .trial")) == ["T1"] and tab.count(css("#plan .pinch")) == 1
  tab.click("Center the car")
  expect position(tab) == "541, -124"

  expect printed_stamps(tab) == on_every_sheet("T1 to T2 hasn't been measured")
  expect printed(tab, ".worst") == [
    "Left 50 needs 40 at landing 3",
    "Right not measured",
    "Front not measured",
    "Back not measured",
  ]

  expect printed(tab, ".distances")[..3] == ["D1 187.8", "D2 949.1 800.0", "R1 600.3 765.6 1312.3"]
  expect printed(tab, ".check")[..2] == ["to T1 187.8", "to R2 1312.3"]
  expect not printed(tab, ":is(.check, .distances, .assembly)").any(it => it.contains("T2"))
  tab.set_printing(true)
  expect tab.attribute(css(".printed .assembly polygon"), "points") == ""
}

test "the key is shown if the chosen sheet goes away" {
  tab = open_tab("/")
  tab.click("Show sheet X")
  enter(tab, "Car depth", "800")
  expect tab.texts(css(".chosen .sheet-letter")) == ["Key"]
}

test "random use breaks nothing" {
  set_time_limit(120s)
  open_tab("/").run_random_steps(80)
}

test "the keys for Undo and Redo work while no control has the focus" {
  set_time_limit(120s)
  tab = open_tab("/")
  tab.click("Remove landing 3")
  expect notices(tab) == ["Removed landing 3. Undo brings it back."]
  expect verdict_lines(tab) == ["Fits all 8 landings"]
  tab.click(css("h2", text: "Measurements"))
  expect tab.count(css(":is(a, button, input, select, svg):focus")) == 0
  for (keys, count) in [("ctrl+z", 9), ("ctrl+shift+z", 8), ("meta+z", 9)] {
    tab.press(keys)
    expect verdict_lines(tab) == ["Fits all {count} landings"]
  }
}
