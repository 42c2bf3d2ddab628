// Large figures are drawn in single strokes, like a draftsman's lettering, so that they have the
// same hairline as the drawings whatever fonts the device has.

const advance = 15

// Each glyph is 11 wide and 20 tall.
table strokes(glyph: Char) -> Str {
  '0'  => "M0 5.5a5.5 5.5 0 0 1 11 0v9a5.5 5.5 0 0 1 -11 0z"
  '1'  => "M2 4.5L7.5 0v20"
  '2'  => "M.4 4.2A5.15 5.15 0 1 1 9.5 8.4L0 20h11"
  '3'  => "M.8 0h9.4L4 8.4h1.2A5.8 5.8 0 1 1 0 16.8"
  '4'  => "M6.5 0L0 15.5h11.5M8.5 10v10"
  '5'  => "M10 0H1.8L.8 9.8A6 6 0 1 1 0 17.3"
  '6'  => "M7.5 0L.8 11.7M0 14.5a5.5 5.5 0 1 0 11 0a5.5 5.5 0 1 0 -11 0"
  '7'  => "M0 0h11L3.5 20"
  '8'  => "M5.5 9a4.5 4.5 0 1 1 0 -9a4.5 4.5 0 1 1 0 9a5.5 5.5 0 1 0 0 11a5.5 5.5 0 1 0 0 -11"
  '9'  => "M3.5 20L10.2 8.3M0 5.5a5.5 5.5 0 1 0 11 0a5.5 5.5 0 1 0 -11 0"
  else => "M1 11h9"
}

pub view Numeral(number: Int) {
  glyphs = "{number}".chars.list()

  <span class="numeral">
    <span class="sr-only">"{number}"</span>
    <svg
      viewBox="-2 0 {glyphs.size * advance} 20"
      preserveAspectRatio="xMidYMax"
      aria-hidden="true"
    >
      for i, glyph in glyphs key i {
        <path d={strokes(glyph)} transform="translate({i * advance} 0)"/>
      }
    </svg>
  </span>
}
