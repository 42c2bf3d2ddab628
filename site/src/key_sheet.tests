import test_tabs { css, open_tab }
import ./helpers { empty_limits, enter, gaps, printed, printed_stamps, tightest_landings }

with test_tabs

test "the key gives the check distances and the worst clearances" {
  tab = open_tab("/")
  tab.click("Show the key sheet")

  // D1 is at (141, -124), D2 at (941, -124), and R1 at (-169, 576).
  expect tab.texts(css(".chosen .distances"))[..4]
    == ["T2 1100.0", "D1 187.8 967.0", "D2 949.1 201.6 800.0", "R1 600.3 1393.6 765.6 1312.3"]
  expect tab.texts(css(".chosen .worst")) == [
    "Left 50 needs 40 at landing 3", "Right 64 needs 40 at landing 7",
    "Front 107 needs 90 at landing 6", "Back 68 needs 50 at landing 2",
  ]
}

test "the key shows where each board goes, and which sheets make it" {
  tab = open_tab("/")
  tab.click("Show the key sheet")
  expect tab.texts(css(".chosen .board"))
    == ["Spine, R–X", "Counterweight strip, M–Q", "Car rail strip, E–L", "Sill strip, A–D"]
  expect tab.attribute(css(".chosen .board", text: "Car rail strip, E–L"), "transform")
    == "translate(-274 -576) rotate(0)"
  expect tab.attribute(css(".chosen .board", text: "Spine, R–X"), "transform")
    == "translate(541 194) rotate(-90)"
}

test "the printed key keeps an overlap's minus sign, and counts the landings that tie" {
  tab = open_tab("/")
  enter(tab, "T1 left at landing 5", "250")
  enter(tab, "T1 left at landing G", "250")
  tab.set_printing(true)
  expect tab.texts(css(".printed .worst"))[0] == "Left −6 needs 40 at landing 5 and 1 more"
}

test "a new shaft's key gives no clearance" {
  tab = open_tab("/")
  for label in ["Job", "Start a new shaft"] { tab.click(label) }
  tab.set_printing(true)
  expect tab.texts(css(".printed .worst"))
    == ["Left not measured", "Right not measured", "Front not measured", "Back not measured"]
}

test "the last step asks for the wire's standoff, the rail's height and the room at the sides" {
  set_time_limit(120s)
  tab = open_tab("/")
  enter(tab, "Car rail brackets", "")
  expect printed(tab, ".step").last()
    == "6. At every landing, check that R1 and R2 are at least 127 mm from the side walls."
  enter(tab, "Wire to rail tip", "30")
  enter(tab, "Rail height", "75")
  enter(tab, "At the sides", "35")
  expect printed(tab, ".step").last()
    == "6. At every landing, check that R1 and R2 are at least 140 mm from the side walls."
}

test "with a limit for the car rails, the last step gives the most as well" {
  set_time_limit(120s)
  tab = open_tab("/")
  expect printed(tab, ".step").last()
    == "6. At every landing, check that R1 and R2 are at least 127 mm and at most 237 mm from the "
      + "side walls."
  enter(tab, "Wire to rail tip", "30")
  enter(tab, "Rail height", "75")
  enter(tab, "Car rail brackets", "200")
  expect printed(tab, ".step")[5].contains("at least 145 mm and at most 305 mm from")
}

test "a spine that meets the front wall isn't stamped, and she's told to trim it" {
  set_time_limit(120s)
  tab = open_tab("/")
  empty_limits(tab)
  enter(tab, "At the front", "30")
  enter(tab, "Car sill, behind T1", "−201")
  expect gaps(tab)[2] == "30" and tightest_landings(tab)[2] == "landing 6"
  expect printed_stamps(tab) == ""
  expect printed(tab, ".step")[4].starts_with("5. Set the frame")
  expect printed(tab, ".step")[4].ends_with(" Trim any board that meets a wall or a trial line.")
}
