import test_tabs { BrowserTab, css, open_tab }
import ./helpers { enter, sample_sheet_count }

with test_tabs

// The middle of each match, in millimeters from the left edge of the paper.
fn centers(tab: BrowserTab, letter: Str, selector: Str) -> List<F64> {
  boxes = tab.bounding_boxes(css(".printed [aria-label='Sheet {letter}'] {selector}"))
  boxes.map(box => (box.x + box.width / 2.0) * 25.4 / 96.0)
}

// Glues these sheets together by their drawn join lines, and measures between a pair of marks.
fn glued_distance(tab: BrowserTab, letters: Str, selector: Str) -> Text {
  sheets = letters.words().list()
  (first, last) = (sheets[0], sheets[sheets.size - 1])
  var distance = centers(tab, first, ".join")[0] - centers(tab, first, selector)[0]
  for letter in sheets[1..sheets.size - 1] {
    joins = centers(tab, letter, ".join")
    distance += joins[1] - joins[0]
  }

  distance += centers(tab, last, selector)[1] - centers(tab, last, ".join")[0]
  distance.to_fixed(1)
}

test "glued sheets keep the wires and the rails their true distance apart" {
  (size, letters) = each(
    ("A4", "E F G H J K L"),
    ("Letter", "F G H J K L M"),
    ("A3", "D E F G H"),
    ("Tabloid", "D E F G H"),
  )
  tab = open_tab("/")
  enter(tab, "Gauge, tip to tip", "1475")
  tab.type("Paper", size)
  tab.set_printing(true)
  expect glued_distance(tab, letters, ".wire") == "1425.0"
  expect glued_distance(tab, letters, ".rail-center") == "1475.0"
}

test "the sheets are all that's printed, and each has a ruler" {
  tab = open_tab("/")
  expect tab.is_visible("Print 24 sheets")
  tab.set_printing(true)
  expect not tab.is_visible("Print 24 sheets")
  rulers = tab.bounding_boxes(css(".printed .sheet .ruler"))
  expect rulers.size == sample_sheet_count
  expect rulers.all(box => (box.width * 25.4 / 96.0).to_fixed(1) == "200.0")
}

test "a notch's check distances follow the car" {
  tab = open_tab("/")
  enter(tab, "Car center, right of T1", "530")
  enter(tab, "Sill to rail line", "924")
  enter(tab, "Gauge, tip to tip", "1480")
  enter(tab, "Wire to rail tip", "30")
  tab.click("Show sheet E")

  // R1 is at (-180, 800). From it, T2 is (1280, -800), D2 is (1110, -924) and W2 is (1060, 556).
  expect tab.texts(css(".chosen .check"))[..4]
    == ["to T1 820.0", "to T2 1509.4", "to D2 1444.3", "to W2 1197.0"]
}

test "a sheet names its neighbors, and its scale counts on from theirs" {
  tab = open_tab("/")
  enter(tab, "Door opening", "900")
  tab.click("Show sheet B")
  expect tab.texts(css(".chosen .join-note"))
    == ["Trim on this line, and lay it on sheet A", "Sheet C begins on this line"]
  expect tab.texts(css(".chosen .station")) == ["250", "300", "350", "400", "450", "500"]
  expect tab.texts(css(".chosen .dimension"))[0] == "900.0 D1 to D2"
}

test "a figure that's still being typed is printed" {
  tab = open_tab("/")
  tab.type("Gauge, tip to tip", "1480")
  tab.set_printing(true)
  expect glued_distance(tab, "E F G H J K L", ".rail-center") == "1480.0"
}

test "the counterweight's strip follows its own gauge" {
  tab = open_tab("/")
  enter(tab, "Its rail gauge", "801")
  tab.click("Show sheet M")
  expect tab.texts(css(".chosen .figure")) == ["751.0", "751.0", "801.0", "801.0"]
}

test "a sheet gives its board's size, numbers its ruler truly, and turns its rail outward" {
  tab = open_tab("/")
  expect tab.has_text(css(".chosen .sheet"), "1 of 7. For a board 100 mm wide and 1630 mm long.")
  for mm in [0, 10, 200] {
    expect tab.texts(css(".chosen .ruler ~ [x='{mm}']")) == ["{mm}"]
  }

  tab.set_printing(true)
  expect (centers(tab, "E", ".rail-center")[0] - centers(tab, "E", "polygon")[0]).round() == 31.0
}
