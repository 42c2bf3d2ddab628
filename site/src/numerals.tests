import test_tabs { css, open_tab }
import ./helpers { enter }

expect Set.of("-0123456789".chars.list().map(glyph => strokes(glyph))).size == 11

// The other tests read the text that's there for a screen reader, and not what she sees.
test "a clearance is drawn glyph by glyph, with its minus sign" with test_tabs {
  tab = open_tab("/")
  enter(tab, "Car center, right of T1", "400")
  for (side, number) in [("left", "-91"), ("right", "205")] {
    drawn = ".readout.{side} .numeral path"
    boxes = tab.bounding_boxes(css(drawn))
    expect boxes.size == 3 and boxes[0].x < boxes[1].x < boxes[2].x
    for i, glyph in number.chars.list() {
      expect tab.attribute(css("{drawn}:nth-child({i + 1})"), "d") == strokes(glyph)
    }
  }
}
