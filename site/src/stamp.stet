// The warning that's printed across a template that fails. It lies on the strip itself, so it can't
// be trimmed off.
import ./lettering { letter_width, line_spacing, width }
import ./verdict { Verdict }

// On the schedule it has a band of its own, so that it hides no figure.
pub table Place | middle: Int | height: F64 | tilt: Int {
  on_strip      | 104         | 56.0        | -7
  below_table   | 155         | 40.0        | 0
}

pub view Stamp(verdict: Verdict, x: F64, place: Place) {
  set = lettering.for_verdict(verdict, place.height) else return
  step = set.size * line_spacing
  top = -step * F64(set.lines.size) / 2.0

  <g
    class="stamp failing"
    transform="translate({x} {place.middle}) rotate({place.tilt})"
    font-size={set.size}
  >
    <rect x={-width / 2.0 - 5.0} y={top - 4.0} width={width + 10.0} height={8.0 - 2.0 * top}/>
    for i, line in set.lines key i {
      // Its length is set, so that no font or script can run it off the sheet.
      <text
        y={top + (F64(i) + 0.78) * step}
        textLength={F64(line.char_count()) * set.size * letter_width}
        lengthAdjust="spacingAndGlyphs"
      >
        {line}
      </text>
    }
  </g>
}
