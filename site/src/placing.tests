import test_tabs { css, open_tab }
import ./helpers { enter, longest_reaches, open_with, position, verdict_lines }
import ./job { sample_job }

with test_tabs

const no_reach = "No position is within reach at every landing."

test "centering keeps a limit if it can, and says so if it can't" {
  set_time_limit(120s)
  tab = open_tab("/")
  enter(tab, "Car rail brackets", "123")
  tab.click("Center the car")
  expect position(tab) == "547, -124" and verdict_lines(tab) == ["Fits all 9 landings"]
  expect tab.count(css(".toast")) == 0
  tab.type("Car rail brackets", "122")
  tab.click("Center the car")
  expect position(tab) == "548, -124" and verdict_lines(tab) == ["Out of reach at landing 8"]
  expect tab.is_visible(no_reach)
}

test "if a landing is too tight as well, the notice is only about room" {
  set_time_limit(120s)
  tab = open_tab("/")
  enter(tab, "Landing sills", "100")
  enter(tab, "At the sides", "60")
  tab.click("Center the car")
  expect tab.is_visible("No position leaves enough room at every landing.")
  expect not tab.is_visible(no_reach)
}

test "a deep shaft is centered within reach of its sills and its counterweight's brackets" {
  set_time_limit(120s)
  var deep = sample_job.survey.landings
  for edit landing in deep {
    landing.back_1 = landing.back_1.map(mm => mm + 300)
    landing.back_2 = landing.back_2.map(mm => mm + 300)
  }

  tab = open_with(deep)
  enter(tab, "Counterweight brackets", "500")
  tab.click("Center the car")
  expect position(tab) == "548, -113" and verdict_lines(tab) == ["Fits all 9 landings"]
  expect longest_reaches(tab)[2..]
    == ["reach 173 landing 2 limit 180", "reach 493 landing 6 limit 500"]

  enter(tab, "Counterweight brackets", "230")
  for label in ["Has a counterweight", "Center the car"] { tab.click(label) }
  expect position(tab) == "548, -124" and verdict_lines(tab) == ["Fits all 9 landings"]
  tab.click("Has a counterweight")
  expect tab.value("Counterweight brackets") == "230"
  expect verdict_lines(tab) == ["Out of reach at landings 8, 7, 6, 5, 4, 3, 2, 1, G"]
}
