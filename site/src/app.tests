import json
import test_tabs { becomes_true, css, open_tab }
import ./helpers { enter, gaps, verdict_lines }
import ./job { Job, sample_job }
import ./survey { Landing, Survey }

with test_tabs

test "the page fits a phone, with every reading in full" {
  tab = open_tab("/")
  tab.resize(360, 740)
  expect not tab.overflows_horizontally(css("html"))
  expect tab.bounding_box(css("#plan")).width > 300.0
  expect not tab.overflows_horizontally("T1 back at landing 6")
}

test "the worst of 120 landings counts, though its row is out of sight" {
  set_time_limit(120s)
  landings = List.filled_by(120, i => Landing {
    ..sample_job.survey.landings[0],
    id: u32(i),
    name: "{120 - i}",
    left: 414 - i,
  })

  tab = open_tab("/")
  tab.store(:unsent, "job", json.encode(Job {
    ..sample_job,
    survey: Survey { span: 1100, landings },
  }))

  expect gaps(tab)[0] == "39" and verdict_lines(tab) == ["Fails at landing 1"]
  tab.click("Center the car")
  expect verdict_lines(tab) == ["Fits all 120 landings"]
  tab.click("Add a landing below")
  expect becomes_true(2s, () => tab.is_visible("Name of landing 0"))
  expect tab.is_focused("Name of landing 0")
}

test "the key is shown if the chosen sheet goes away" {
  tab = open_tab("/")
  tab.click("Show sheet X")
  enter(tab, "Car depth", "800")
  expect tab.texts(css(".chosen .sheet-letter")) == ["Key"]
}

test "random use breaks nothing" {
  set_time_limit(120s)
  open_tab("/").run_random_steps(80)
}
