import test_tabs { BrowserTab, css, open_blank_tab, open_tab }
import ./helpers { change_elsewhere, enter, gaps, plan, position, pull, verdict_lines }

with test_tabs

test "the car follows the pointer, and the whole drag is one step to undo" {
  tab = open_tab("/")
  pull(tab, -20.0, 8.0)
  expect gaps(tab) == ["30", "84", "115", "60"]
  expect verdict_lines(tab) == ["Fails at landings 3, 2"]
  tab.pointer_up()
  tab.point_at(plan, 10.0, 10.0)
  expect position(tab) == "521, -116"
  tab.click("Undo")
  expect position(tab) == "541, -124" and tab.is_disabled("Undo")
  tab.click("Redo")
  expect position(tab) == "521, -116"
}

test "Escape puts a dragged car back, and a click moves nothing" {
  tab = open_tab("/")
  pull(tab, 100.0, 0.0)
  tab.press("escape")
  tab.point_at(plan, 10.0, 10.0)
  tab.pointer_up()
  tab.click(plan)
  expect position(tab) == "541, -124" and tab.is_disabled("Undo")
}

test "a second finger is ignored, and a canceled touch moves nothing" {
  tab = open_blank_tab()
  tab.add_touch_screen()
  tab.visit("/")
  tab.finger_down(plan, 200.0, 200.0)
  tab.finger_move(plan, 240.0, 200.0)
  moved = position(tab)
  expect moved != "541, -124"
  tab.finger_down(plan, 50.0, 50.0, finger: 2)
  tab.finger_move(plan, 50.0, 150.0, finger: 2)
  expect position(tab) == moved
  tab.cancel_touch()
  expect position(tab) == "541, -124"
}

test "the arrows move the car 1 mm, or 10 with Shift" {
  tab = open_tab("/")
  for key in ["shift+left", "left", "up", "up", "down"] { tab.press_in(plan, key) }
  expect position(tab) == "530, -123"
  expect tab.texts(css(".readout.failing .need")) == ["1 short of 40"]
  tab.press("right")
  expect verdict_lines(tab) == ["Fits all 9 landings"] and tab.count(css(".failing")) == 0
  tab.press("ctrl+z")
  expect position(tab) == "530, -123"
}

test "a typed position outlasts a reload, and the car can be centered from anywhere" {
  tab = open_tab("/")
  enter(tab, "Car center, right of T1", "400")
  tab.reload()
  expect gaps(tab)[..2] == ["-91", "205"]
  tab.click("Center the car")
  expect gaps(tab) == ["57", "57", "107", "68"]
}

test "two tabs share the job, and neither can undo the other's work" {
  (first, second) = (open_tab("/"), open_tab("/"))
  first.press_in(plan, "right")
  second.press_in(plan, "up")
  expect position(first) == "542, -123" and position(second) == "542, -123"
  expect first.is_disabled("Undo")
}

test "a drag with Shift goes a tenth as far" {
  tab = open_tab("/")
  tab.key_down("shift")
  pull(tab, 100.0, -50.0)
  tab.pointer_up()
  expect position(tab) == "551, -129"
}

test "moving the car, or taking a move back, keeps a reading that another tab has just saved" {
  set_time_limit(120s)
  (earlier, later) = each(
    ("", "right"),
    ("", "right ctrl+z"),
    ("right", "ctrl+z"),
    ("right up", "left ctrl+z ctrl+z"),
    ("right ctrl+z", "ctrl+shift+z"),
  )
  tab = open_tab("/")
  for key in earlier.words() { tab.press_in(plan, key) }
  change_elsewhere(tab, `"left":306`, `"left":299`)
  for key in later.words() { tab.press_in(plan, key) }
  tab.reload()
  expect tab.value("T1 left at landing 3") == "299"
}

test "Undo during a drag takes back the drag, and not the reading before it" {
  tab = open_tab("/")
  enter(tab, "T1 left at landing 3", "280")
  pull(tab, 100.0, 0.0)
  tab.press("ctrl+z")
  tab.pointer_up()
  expect position(tab) == "541, -124" and verdict_lines(tab) == ["Fails at landing 3"]
}

type Move = drag | unfinished_drag | arrow | arrow_in_drag | typing | centering

fn make(tab: BrowserTab, move: Move) {
  if move is :drag | :unfinished_drag | :arrow_in_drag { pull(tab, 30.0, 5.0) }
  match move {
    :drag => tab.pointer_up()
    :unfinished_drag => {}
    :arrow | :arrow_in_drag => tab.press_in(plan, "left")
    :typing => enter(tab, "Car sill, behind T1", "-100")
    :centering => tab.click("Center the car")
  }
}

test "after any kind of move, one Undo leaves the whole job as it was" {
  set_time_limit(120s)
  tab = open_tab("/")
  enter(tab, "T1 left at landing 3", "280")
  before = tab.stored(:unsent, "job")
  make(tab, Move.all[each(0..Move.all.size)])
  expect position(tab) != "541, -124"
  tab.press_in(plan, "ctrl+z")
  expect position(tab) == "541, -124" and tab.stored(:unsent, "job") == before
  tab.press("ctrl+z")
  expect tab.value("T1 left at landing 3") == "306"
}

test "an arrow with Ctrl, Alt or ⌘ doesn't move the car" {
  tab = open_tab("/")
  for held in ["ctrl", "alt", "meta"] {
    tab.press_in(plan, "{held}+up")
    expect position(tab) == "541, -124"
  }
}
