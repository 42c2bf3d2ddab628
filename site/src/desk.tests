import test_tabs { open_tab }
import ./helpers { change_elsewhere, enter, verdict_lines }

with test_tabs

test "a reading doesn't erase one that another tab has just saved for that landing" {
  tab = open_tab("/")
  change_elsewhere(tab, `"left":306`, `"left":280`)
  enter(tab, "T2 right at landing 3", "366")
  expect tab.value("T1 left at landing 3") == "280" and tab.value("T2 right at landing 3") == "366"
  expect verdict_lines(tab) == ["Fails at landing 3"]
}
