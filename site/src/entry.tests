import test_tabs { open_tab }
import ./helpers { verdict_lines }

with test_tabs

test "a reading that's still being typed outlasts a reload" {
  tab = open_tab("/")
  tab.type("T1 left at landing 3", "280")
  tab.reload()
  expect verdict_lines(tab) == ["Fails at landing 3"]
}

type Exit = reload | close | hide

// A phone may end a hidden page with no further warning.
test "what's in a field is saved, however she leaves the page" {
  set_time_limit(120s)
  label = each("T2 back at landing G", "Job name", "Gauge, tip to tip")
  tab = open_tab("/")
  tab.type(label, "1477")
  match each(Exit.reload, Exit.close, Exit.hide) {
    :reload => tab.reload()
    :close => tab.close()
    :hide => tab.hide()
  }

  expect open_tab("/").value(label) == "1477"
}

test "she can look at her notes partway through a figure, and go on typing" {
  tab = open_tab("/")
  tab.type("T1 left at landing 3", "28")
  tab.hide()
  tab.show()
  for key in ["0", "enter"] { tab.press(key) }
  tab.reload()
  expect tab.value("T1 left at landing 3") == "280"
}
