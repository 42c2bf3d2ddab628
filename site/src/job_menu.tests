import test_tabs { BrowserTab, css, open_tab }
import ./helpers { enter, gaps, on_every_sheet, position, printed, printed_stamps, verdict_lines }
import ./survey { Tape }

with test_tabs

test "a new shaft goes from no readings to a template that fits" {
  tab = open_tab("/")
  tab.click("Job")
  tab.click("Start a new shaft")
  expect gaps(tab).is_empty() and tab.value("T1 to T2") == ""
  expect verdict_lines(tab) == ["Readings missing at landing 1", "T1 to T2 hasn't been measured"]
  tab.click("Center the car")
  expect tab.is_visible("Measure all four walls at a landing first.")
  enter(tab, "T1 to T2", "1000")
  for i, text in ["500", "300", "300", "300", "1450", "1450"] {
    enter(tab, "{Tape.all[i].label} at landing 1", text)
  }

  tab.click("Center the car")
  expect gaps(tab) == ["103", "103", "120", "80"]
    and verdict_lines(tab) == ["Fits the only landing"]
  tab.press_in("Remove landing 1", "enter")
  expect verdict_lines(tab) == ["No landing has been measured"]
}

// Enters all six readings, but not T1 to T2.
fn measure_new_shaft(tab: BrowserTab, left: Str) {
  for label in ["Job", "Start a new shaft"] { tab.click(label) }
  for i, text in [left, "167", "268", "277", "1516", "1507"] {
    enter(tab, "{Tape.all[i].label} at landing 1", text)
  }
}

test "a new shaft isn't judged by the last shaft's T1 to T2" {
  tab = open_tab("/")
  measure_new_shaft(tab, "306")
  expect gaps(tab) == ["50"]
  expect verdict_lines(tab) == ["T1 to T2 hasn't been measured"]
  expect not printed(tab, ":is(.check, .distances)").any(line => line.contains("T2"))
  tab.click("Center the car")
  expect position(tab) == "541, -124" and tab.is_visible("Measure T1 to T2 first.")
  enter(tab, "T1 to T2", "1300")
  expect gaps(tab) == ["50", "129", "142", "83"] and printed_stamps(tab) == ""
  expect printed(tab, ".distances")[0] == "T2 1300.0"
    and printed(tab, ".check")[1] == "to T2 1165.6"
}

test "a new shaft can fail on the left before its T1 to T2 is in" {
  tab = open_tab("/")
  measure_new_shaft(tab, "280")
  expect gaps(tab) == ["24"]
  expect printed_stamps(tab) == on_every_sheet("Fails at landing 1 T1 to T2 hasn't been measured")
}

test "her own work isn't replaced unasked, and comes back from its file" {
  tab = open_tab("/")
  enter(tab, "Job name", "Mill Street")
  enter(tab, "T1 left at landing 3", "299")
  for label in ["Job", "Save to a file", "Job", "Load the sample", "Cancel"] { tab.click(label) }
  expect gaps(tab)[0] == "43"
  for label in ["Job", "Load the sample", "Replace"] { tab.click(label) }
  expect gaps(tab)[0] == "50"

  file = tab.downloads()[0]
  tab.add_file(file.name, "application/json", file.body)
  tab.type("Open", "Mill Street.json")
  expect gaps(tab)[0] == "43"
  expect tab.texts(css(".chosen .job")) == ["Mill Street · car at 541, −124"]
}

test "a file that isn't a job changes nothing" {
  tab = open_tab("/")
  tab.add_file("other.json", "application/json", `{"title": "x"}`.bytes)
  tab.type("Open", "other.json")
  expect tab.is_visible("That file isn't a job saved by this page.") and tab.is_disabled("Undo")
}

test "she's told if the sample stands in for a saved job that can't be read" {
  tab = open_tab("/")
  tab.store(:unsent, "job", "damaged")
  tab.reload()
  expect tab.is_visible("The job saved in this browser couldn't be read, so this is the sample.")
}

test "a job from a file is still there after a landing is added to it" {
  text = json.encode(sample_job).replace(`"name":"8"`, `"name":"8 "`).replace("306", "299")
  tab = open_tab("/")
  tab.add_file("edited.json", "application/json", text.bytes)
  tab.type("Open", "edited.json")
  tab.click("Add a landing above")
  tab.reload()
  expect tab.value("T1 left at landing 3") == "299"
}

test "a job with no name is saved as Shaft.json, which can be opened twice running" {
  set_time_limit(120s)
  (tab, reading) = (open_tab("/"), "T1 left at landing 3")
  enter(tab, "Job name", "")
  for label in ["Job", "Save to a file"] { tab.click(label) }
  file = tab.downloads()[0]
  expect file.name == "Shaft.json"
  tab.add_file(file.name, "application/json", file.body)
  for _ in 0..2 {
    enter(tab, reading, "280")
    tab.type("Open", file.name)
    expect tab.is_visible("Replace the open job?")
    tab.click("Replace")
    expect tab.value(reading) == "306" and not tab.is_visible("Replace the open job?")
  }

  tab.click("Undo")
  expect tab.value(reading) == "280"
}
