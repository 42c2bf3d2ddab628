import test_tabs { css, open_tab }
import ./helpers {
  enter, on_every_sheet, open_with, printed_stamps, pull, tall_shaft, verdict_lines,
  with_widest_names,
}
import ./job { sample_job }
import ./survey { Landing }

test "a failing landing is named on every sheet, until the layout fits" with test_tabs {
  tab = open_tab("/")
  enter(tab, "Name of landing 3", "Mezzanine")
  enter(tab, "Car center, right of T1", "530")
  expect printed_stamps(tab) == on_every_sheet("Fails at landing Mezzanine")
  enter(tab, "Car center, right of T1", "531")
  expect printed_stamps(tab) == ""
  enter(tab, "T1 back at landing G", "")
  expect printed_stamps(tab) == on_every_sheet("Readings missing at landing G")
}

test "sixty failing landings are all named within the strip" with test_tabs {
  too_tight = Landing { ..sample_job.survey.landings[0], left: 200 }
  landings = with_widest_names(tall_shaft(60, like: too_tight))
  tab = open_with(landings)
  expect printed_stamps(tab)
    .starts_with("Fails at landings {landings.map(it => it.name).join(", ")} Do")

  tab.set_printing(true)
  stamp = tab.bounding_box(css(".printed [aria-label='Sheet B'] .stamp"))
  strip = tab.bounding_box(css(".printed [aria-label='Sheet B'] rect.cut"))
  joins = tab.bounding_boxes(css(".printed [aria-label='Sheet B'] .join"))
  expect strip.y < stamp.y and stamp.y + stamp.height < strip.y + strip.height
  expect joins[0].x < stamp.x and stamp.x + stamp.width < joins[1].x
}

test "a reading that's still being typed can fail the template" with test_tabs {
  tab = open_tab("/")
  tab.type("T1 left at landing 5", "290")
  expect printed_stamps(tab) == on_every_sheet("Fails at landing 5")
}

test "during a drag, the stamp is for the position that's printed" with test_tabs {
  set_time_limit(120s)
  tab = open_tab("/")
  enter(tab, "Car center, right of T1", "530")
  pull(tab, 10.0, 0.0)
  expect verdict_lines(tab) == ["Fits all 9 landings"]
  tab.set_printing(true)
  expect tab.texts(css(".printed .job"))[0] == "Sample shaft · car at 530, −124"
  expect printed_stamps(tab) == on_every_sheet("Fails at landing 3")
}

test "a landing that's out of reach is named on every sheet" with test_tabs {
  set_time_limit(120s)
  tab = open_tab("/")
  enter(tab, "Car rail brackets", "129")
  expect verdict_lines(tab) == ["Fits all 9 landings"] and printed_stamps(tab) == ""
  enter(tab, "Car rail brackets", "128")
  enter(tab, "Gauge, tip to tip", "1471")
  expect verdict_lines(tab) == ["Out of reach at landing 3"]

  // This limit is still being typed as the page prints.
  tab.type("Car rail brackets", "119")
  expect printed_stamps(tab) == on_every_sheet("Out of reach at landings 3, 2")
}

test "out of reach comes after too tight, and before the other warnings" with test_tabs {
  set_time_limit(120s)
  tab = open_tab("/")
  enter(tab, "T1 left at landing 3", "3060")
  expect verdict_lines(tab) == ["Out of reach at landing 3"]
  enter(tab, "T1 left at landing 3", "280")
  enter(tab, "Car rail brackets", "125")
  enter(tab, "Landing sills", "160")
  enter(tab, "T2 front at landing 2", "")
  warnings: List<Text> = [
    "Fails at landing 3",
    "Out of reach at landing 3",
    "Readings missing at landing 2",
  ]
  expect verdict_lines(tab) == warnings
  expect printed_stamps(tab) == on_every_sheet(warnings.join(" "))
}
