import test_tabs { css, open_tab }
import ./helpers {
  enter, gaps, longest_reaches, open_with, pull, pull_on, tall_shaft, tightest_landings,
  with_widest_names,
}

with test_tabs

test "the page opens on the sample, with each side's worst landing" {
  tab = open_tab("/")
  expect gaps(tab) == ["50", "64", "107", "68"]
  expect tightest_landings(tab) == ["landing 3", "landing 7", "landing 6", "landing 2"]
  expect tab.texts(css(".readout .need")) == ["needs 40", "needs 40", "needs 90", "needs 50"]
}

test "the plan draws each landing, the car and the tightest gap where they are" {
  tab = open_tab("/")
  expect tab.count(css("#plan .outline")) == 9
  expect tab.attribute(css("#plan .car"), "points")
    == "-159.0,124.0 1241.0,124.0 1241.0,-1226.0 -159.0,-1226.0"
  expect tab.count(css(`.pinch [points="-256.0,-576.0 -306.0,-576.0"]`)) == 1
  expect tab.count(css(`.pinch [points="921.0,-1426.0 921.0,-1494.8"]`)) == 1
  shared = tab.attribute(css("#plan .shared"), "points") else ""
  expect shared.contains("-306.0,237.1") and shared.contains("1402.0,-1492.6")
}

test "the plan has the trial lines and the rails' tips in their places" {
  tab = open_tab("/")
  expect tab.texts(css("#plan .trial[transform^='translate(0 0)']")) == ["T1"]
  expect tab.texts(css("#plan .trial[transform^='translate(1100 0)']")) == ["T2"]

  // A rail's outline begins at the back corner of its tip, 8 mm from its center.
  for tip in ["-194.0,-584.0", "1276.0,-584.0", "161.0,-1364.0", "921.0,-1364.0"] {
    expect tab.count(css("#plan .rail[points^='{tip}']")) == 1
  }
}

test "with no walls drawn, the line across the left gap stays within the plan" {
  tab = open_tab("/")
  enter(tab, "T1 to T2", "")
  enter(tab, "Car center, right of T1", "750")
  expect tab.bounding_box(css("#plan .pinch")).x >= tab.bounding_box(css("#plan")).x
}

test "each side shows its longest reach, the landings that have it, and its limit" {
  set_time_limit(120s)
  tab = open_tab("/")
  expect longest_reaches(tab) == [
    "reach 116 landing 8 limit 150", "reach 129 landing 3 limit 150",
    "reach 162 landing 2 limit 180", "reach 204 landing 6 limit 230",
  ]

  enter(tab, "T1 left at landing 3", "3060")
  enter(tab, "T2 right at landing G", "367")
  enter(tab, "Landing sills", "")
  tab.click("Has a counterweight")
  expect longest_reaches(tab) == [
    "reach 2804 landing 3 limit 150",
    "reach 129 landings 3, G limit 150",
    "reach 162 landing 2 no limit",
  ]

  enter(tab, "T1 to T2", "")
  expect longest_reaches(tab) == ["reach 2804 landing 3 limit 150"]
}

test "during a drag, a reach is marked only once it's over its limit, and its clearance isn't" {
  set_time_limit(120s)
  tab = open_tab("/")
  pull(tab, -21.0, 0.0)
  expect longest_reaches(tab)[1] == "reach 150 landing 3 limit 150"
  expect tab.count(css(".reach.failing")) == 0
  pull_on(tab, -22.0, 0.0)
  expect tab.texts(css(".reach.failing")) == ["reach 151 landing 3 limit 150"]
  expect tab.texts(css(".readout.failing .numeral")) == ["28"]
}

test "a long tie for a reach stays within its readout, on a wide screen or a phone" {
  set_time_limit(120s)
  tab = open_with(with_widest_names(tall_shaft(20)))
  for width in [1400, 360] {
    tab.resize(width, 800)
    for side in Side.all {
      outer = tab.bounding_box(css(".readout.{side.name}"))
      inner = tab.bounding_box(css(".readout.{side.name} .reach"))
      expect inner.height < outer.height and inner.width <= outer.width
    }
  }
}
