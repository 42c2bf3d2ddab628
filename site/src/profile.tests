import test_tabs { css, open_tab }
import ./helpers { enter }

with test_tabs

test "every landing's clearance is listed, with the worst and the failing ones marked" {
  tab = open_tab("/")
  enter(tab, "Car center, right of T1", "521")

  // Each is the landing's left reading, less the 276 mm by which the rail's foot passes T1.
  expect tab.texts(css(".profile .left .gap"))
    == ["96", "89", "75", "62", "43", "30", "38", "53", "68"]
  expect tab.texts(css(".profile .worst .gap")) == ["30", "84", "107", "68"]
  expect tab.texts(css(".profile .failing .gap")) == ["30", "38"]

  // It's 10 mm short, which is the left end of the scale.
  expect tab.attribute(css(".profile .left .worst circle"), "cx") == "0"
}

test "pointing at a landing picks out its outline in the plan" {
  tab = open_tab("/")
  tab.hover(css(".profile .name", text: "3"))
  expect (tab.attribute(css("#plan .pointed"), "points") else "").contains("-306.0,265.5")
  tab.hover(css("h1"))
  expect tab.count(css("#plan .pointed")) == 0
}

test "the keyboard can pick out a landing's outline" {
  tab = open_tab("/")
  tab.press_in("Center the car", "tab")
  expect tab.count(css("#plan .pointed")) == 1
}

test "Tab picks out each outline that the pointer does" {
  tab = open_tab("/")
  pointed = css("#plan .pointed")
  outlines = tab.texts(css(".profile .name")).map(name => {
    tab.hover(css(".profile .name", text: name))
    tab.attribute(pointed, "points")
  })

  expect Set.of(outlines).size == 9
  tab.hover(css("h1"))
  tab.focus("Center the car")
  for points in outlines {
    tab.press("tab")
    expect tab.count(pointed) == 1 and tab.attribute(pointed, "points") == points
  }

  tab.press("tab")
  expect tab.count(pointed) == 0
}

test "each side that's out of reach has a mark of its own, even if it's too tight as well" {
  set_time_limit(120s)
  tab = open_tab("/")
  note = "A box marks a side that's out of reach."
  expect tab.count(css(".too-far")) == 0 and not tab.has_text(css(".profile"), note)
  enter(tab, "Car rail brackets", "119")

  // This wall slants, so it's 35 mm from the car's left corner and 272 mm from D2.
  enter(tab, "T1 front at landing G", "194")
  enter(tab, "T2 front at landing G", "430")
  expect tab.texts(css(".profile .failing .gap")) == ["35"]
  expect tab.count(css(".too-far")) == 3 and tab.has_text(css(".profile"), note)
  for (side, name) in [(Side.right, "3"), (Side.right, "2"), (Side.front, "G")] {
    label = "{side.label} is out of reach at landing {name}"
    mark = tab.bounding_box(css(".profile .{side.name} [aria-label='{label}']"))
    row = tab.bounding_box(css("[aria-label='Outline of landing {name}']"))
    expect row.y < mark.y and mark.y + mark.height < row.y + row.height
  }
}
