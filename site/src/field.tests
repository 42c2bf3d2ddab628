import test_tabs { open_tab }
import ./helpers { Exit, enter, field_labels, leave, saved_job, verdict_lines }
import ./job { sample_job }

with test_tabs

test "a reading that's still being typed outlasts a reload" {
  tab = open_tab("/")
  tab.type("T1 left at landing 3", "280")
  tab.reload()
  expect verdict_lines(tab) == ["Fails at landing 3"]
}

// A phone may end a hidden page with no further warning.
test "what's in a field is saved, however she leaves the page" {
  set_time_limit(120s)
  label = each("T2 back at landing G", "Job name", "Gauge, tip to tip")
  tab = open_tab("/")
  tab.type(label, "1477")
  leave(tab, each(Exit.all))
  expect open_tab("/").value(label) == "1477"
}

test "she can look at her notes partway through a figure, and go on typing" {
  tab = open_tab("/")
  tab.type("T1 left at landing 3", "28")
  tab.hide()
  tab.show()
  for key in ["0", "enter"] { tab.press(key) }
  tab.reload()
  expect tab.value("T1 left at landing 3") == "280"
}

test "in any field, Ctrl+Z takes back her typing, and then does what Undo does" {
  set_time_limit(240s)
  tab = open_tab("/")
  enter(tab, "T2 back at landing G", "777")
  var corrected = sample_job
  corrected.survey.landings[8].back_2 = 777
  for label in field_labels(tab) {
    was = tab.value(label)
    tab.type(label, "12")
    tab.press("ctrl+z")
    expect tab.value(label) == was and saved_job(tab) == corrected
    tab.press("ctrl+z")
    expect tab.value("T2 back at landing G") == "1533" and saved_job(tab) == sample_job
    tab.press("ctrl+shift+z")
    expect tab.value("T2 back at landing G") == "777" and saved_job(tab) == corrected
  }
}
