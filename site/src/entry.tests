import test_tabs { open_tab }
import ./helpers { verdict_lines }

with test_tabs

test "a reading that's still being typed outlasts a reload" {
  tab = open_tab("/")
  tab.type("T1 left at landing 3", "280")
  tab.reload()
  expect verdict_lines(tab) == ["Fails at landing 3"]
}
