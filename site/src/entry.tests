import test_tabs { css, open_tab }
import ./helpers {
  Exit, change_elsewhere, enter, field_labels, leave, notices, saved_job, store_job, verdict_lines,
}
import ./job { Job, sample_job }

with test_tabs

// One field of each kind that holds a measurement, with its member in the sample's saved text.
table Measurement | label: Str              | member: Str | mm: Int {
  span            | "T1 to T2"              | "span"      | 1100
  left            | "T1 left at landing 3"  | "left"      | 306
  right           | "T2 right at landing 8" | "right"     | 311
  front_1         | "T1 front at landing 6" | "front_1"   | 236
  front_2         | "T2 front at landing 5" | "front_2"   | 247
  back_1          | "T1 back at landing 2"  | "back_1"    | 1499
  back_2          | "T2 back at landing G"  | "back_2"    | 1533
}

fn sample_with(field: Measurement, figure: Str) -> Job {
  (from, to) = ("\"{field.member}\":{field.mm}", "\"{field.member}\":{figure}")
  Job.from_file(json.encode(sample_job).replace(from, to)) else panic("that figure is in range")
}

test "a measurement that's typed over becomes what she typed, or goes, and no other changes" {
  set_time_limit(120s)
  field = each(Measurement.all)
  tab = open_tab("/")
  for (typed, figure) in [
    ("777", "777"),
    (" 9999 ", "9999"),
    ("199", if field == :span { "null" } else { "199" }),
    ("", "null"),
    (" ", "null"),
    ("777.0", "null"),
    ("777,5", "null"),
    ("777 mm", "null"),
    ("-1", "null"),
    ("10000", "null"),
    ("99999999999999999999", "null"),
  ] {
    enter(tab, field.label, typed)
    expect saved_job(tab) == sample_with(field, figure)
    expect tab.value(field.label) == figure.replace("null", "")
    tab.press_in("Undo", "enter")
    expect saved_job(tab) == sample_job and tab.is_disabled("Undo")
  }
}

test "a refused measurement goes, however she leaves the page" {
  set_time_limit(120s)
  field = each(Measurement.span, Measurement.back_2)
  tab = open_tab("/")
  tab.type(field.label, "1477.5")
  leave(tab, each(Exit.all))
  expect saved_job(open_tab("/")) == sample_with(field, "null")
}

test "a refused entry in an empty field gives Undo no step" {
  field = each(Measurement.span, Measurement.left)
  tab = open_tab("/")
  store_job(tab, sample_with(field, "null"))
  enter(tab, field.label, "777.5")
  expect tab.is_visible("{field.label} is now empty. Enter a whole number of millimeters.")
  expect tab.value(field.label) == "" and tab.is_disabled("Undo")
}

test "a refused measurement erases nothing else that another tab has just saved" {
  field = each(Measurement.span, Measurement.left)
  tab = open_tab("/")
  change_elsewhere(tab, `"right":367`, `"right":360`)
  enter(tab, field.label, "777.5")
  expect tab.value(field.label) == "" and tab.value("T2 right at landing 3") == "360"
}

test "any field takes an entry, or gives one notice of what became of it and what would do" {
  set_time_limit(240s)
  typed = each("", "1".repeat(17), "é".repeat(41))
  tab = open_tab("/")
  for label in field_labels(tab) {
    store_job(tab, sample_job)
    tab.type(label, "")
    tab.paste(label, typed)
    tab.press("enter")
    if tab.value(css("input:focus")) == typed and saved_job(tab) != sample_job {
      expect notices(tab).is_empty()
      continue
    }

    expect notices(tab).size == 1
    outcome = if saved_job(tab) == sample_job { "wasn't changed" } else { "is now empty" }
    expect ["Enter", "Stay", "Use"].any(advice => notices(tab)[0].contains(" {outcome}. {advice} "))
    tab.press_in("Dismiss", "enter")
  }
}

test "an entry that's just out of range is refused with its own range, and gives Undo no step" {
  set_time_limit(120s)
  tab = open_tab("/")
  for (label, typed, kept, reason) in [
    ("Rail foot", "141", "89", "Enter 30 to 140 mm."),
    ("Wire to rail tip", "4", "25", "Enter 5 to 100 mm."),
    ("Its thickness", "49", "140", "Enter 50 to 999 mm."),
    ("At the back", "1000", "50", "Enter 0 to 999 mm."),
    ("Car center, right of T1", "20001", "541", "Stay within 20000 mm of T1."),
  ] {
    enter(tab, label, typed)
    expect tab.value(label) == kept and notices(tab)[0] == "{label} wasn't changed. {reason}"
  }

  enter(tab, "T1 to T2", "199")
  expect notices(tab).size == 6
  expect notices(tab)[0] == "T1 to T2 is now empty. Enter 200 to 9999 mm."
  expect verdict_lines(tab) == ["T1 to T2 hasn't been measured"]
  tab.press_in("Undo", "enter")
  expect verdict_lines(tab) == ["Fits all 9 landings"] and tab.is_disabled("Undo")
}
