import test_tabs { BrowserTab, css, open_tab, wait }
import ./helpers { empty_limits, enter, gaps, limit_labels, verdict_lines }

with test_tabs

test "each size changes the clearances that it should" {
  tab = open_tab("/")
  for (label, text, expected) in [
    ("Gauge, tip to tip", "1480", "45 59 107 68"),
    ("Rail height", "65", "42 56 107 68"),
    ("Car depth", "1351", "42 56 107 67"),
    ("Gap behind the car", "62", "42 56 107 65"),
    ("Its thickness", "100", "42 56 107 105"),
    ("Rail foot", "120", "42 56 107 95"),
  ] {
    enter(tab, label, text)
    expect gaps(tab).join(" ") == expected and tab.value(label) == text
  }
}

test "each side is held to its own least clearance" {
  tab = open_tab("/")
  enter(tab, "At the sides", "51")
  enter(tab, "At the front", "110")
  enter(tab, "At the back", "68")
  expect tab.texts(css(".readout .need"))
    == ["1 short of 51", "needs 51", "3 short of 110", "needs 68"]
  expect verdict_lines(tab) == ["Fails at landings 6, 3"]
}

test "without a counterweight, the back clearance is the car's" {
  tab = open_tab("/")
  tab.click("Has a counterweight")

  // 1499 - 5 * 1241 / 1100 - 1226.
  expect gaps(tab)[3] == "267" and tab.count(css("#plan .rail")) == 2
}

test "a size that's out of range is refused, and sizes that conflict are reported" {
  tab = open_tab("/")
  enter(tab, "Car width", "14")
  tab.press("tab")
  expect tab.value("Car width") == "1400"
    and tab.is_visible("Car width wasn't changed. Enter 300 to 6000 mm.")
  enter(tab, "Car width", "1500")
  expect verdict_lines(tab) == ["The car is wider than its rail gauge"]
}

test "the notice for a refused size stays until she closes it" {
  notice = "Gauge, tip to tip wasn't changed. Enter a whole number of millimeters."
  tab = open_tab("/")
  enter(tab, "Gauge, tip to tip", "1480.5")
  expect tab.value("Gauge, tip to tip") == "1470" and verdict_lines(tab) == ["Fits all 9 landings"]
  wait(1m)
  expect tab.is_visible(notice)
  tab.set_printing(true)
  expect not tab.is_visible(notice)
  tab.set_printing(false)
  tab.click("Dismiss")
  expect not tab.is_visible(notice)
}

test "a refused position or name keeps its old value, and its notice goes by itself" {
  (label, typed, kept) = each(
    ("Car center, right of T1", "530.5", "541"),
    ("Car sill, behind T1", "", "-124"),
    ("Name of landing 3", "G", "3"),
  )

  tab = open_tab("/")
  enter(tab, label, typed)
  expect tab.value(label) == kept and tab.count(css(".toast")) == 1
  wait(11s)
  expect tab.count(css(".toast")) == 0
}

test "a car that would run into the counterweight's rails doesn't fit" {
  set_time_limit(120s)
  tab = open_tab("/")
  empty_limits(tab)

  // The rails' feet reach 44.5 mm from their line, which is 25 mm into the counterweight.
  enter(tab, "Its thickness", "50")
  enter(tab, "Gap behind the car", "20")
  expect verdict_lines(tab) == ["Fits all 9 landings"]
  enter(tab, "Gap behind the car", "19")
  expect verdict_lines(tab) == ["The car and counterweight, or their rails, collide"]
}

fn limits(tab: BrowserTab) -> List<Text> { limit_labels.map(label => tab.value(label)) }

test "each limit can be set or emptied, and is undone, saved and kept for a new shaft" {
  set_time_limit(120s)
  tab = open_tab("/")
  expect limits(tab) == ["150", "180", "230"]
  for i, typed in ["0", " ", "9999"] { enter(tab, limit_labels[i], typed) }
  expect limits(tab) == ["0", "", "9999"] and tab.count(css(".toast")) == 0
  expect gaps(tab) == ["50", "64", "107", "68"]
  for label in ["Undo", "Undo"] { tab.click(label) }
  expect limits(tab) == ["0", "180", "230"]
  tab.click("Redo")
  tab.reload()
  for label in ["Job", "Start a new shaft", "Replace"] { tab.click(label) }
  expect tab.value("T1 to T2") == "" and limits(tab) == ["0", "", "230"]
}

test "a refused limit stays as it was, and so does its notice until she closes it" {
  set_time_limit(120s)
  tab = open_tab("/")
  for (kept, typed, reason) in [
    ("110", "120.5", "Enter a whole number of millimeters."),
    ("110", "10000", "Enter 0 to 9999 mm."),
    ("", "-1", "Enter 0 to 9999 mm."),
  ] {
    for text in [kept, typed] { enter(tab, "Car rail brackets", text) }
    wait(1m)
    expect tab.value("Car rail brackets") == kept
    expect tab.is_visible("Car rail brackets wasn't changed. {reason}")
    tab.click("Dismiss")
  }
}

test "without a counterweight, its limit is hidden but kept" {
  set_time_limit(120s)
  tab = open_tab("/")
  tab.click("Has a counterweight")
  expect not tab.is_visible("Counterweight brackets")
  tab.reload()
  tab.click("Has a counterweight")
  expect tab.value("Counterweight brackets") == "230"
}
