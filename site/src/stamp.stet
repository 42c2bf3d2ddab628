// The warning that's printed across a template that fails. It lies on the strip itself, so it can't
// be trimmed off, and its type shrinks until there's room to name every landing.
import ./verdict { Verdict }

const width = 190.0
const height = 56.0
const line_spacing = 1.2
const letter_width = 0.45

data Lettering { size: F64, lines: List<Text> }

fn set_to_fit(sentences: [Text]) -> Lettering {
  var size = 18.0
  loop {
    columns = (width / (size * letter_width)).to_int_clamped(1, 100_000)
    lines = sentences.flat_map(sentence => wrap(sentence, columns))
    if F64(lines.size) * size * line_spacing <= height { return Lettering { size, lines } }
    size *= 0.9
  }
}

fn wrap(sentence: Str, columns: Int) -> List<Text> {
  var lines = List<Text>()
  for word in sentence.words() {
    if lines.last() is some(last) and last.char_count() + word.char_count() < columns {
      lines[lines.size - 1].add(" {word}")
    } else {
      lines.push(word)
    }
  }

  lines
}

pub view Stamp(verdict: Verdict, x: F64, y: F64) {
  if verdict.fits() { return }

  set = set_to_fit(verdict.warnings() + ["Do not cut"])
  step = set.size * line_spacing
  top = -step * F64(set.lines.size) / 2.0

  <g class="stamp failing" transform="translate({x} {y}) rotate(-7)" font-size={set.size}>
    <rect x={-width / 2.0 - 5.0} y={top - 4.0} width={width + 10.0} height={8.0 - 2.0 * top}/>
    for i, line in set.lines key i {
      // Its length is set, so that no font or script can run it off the sheet.
      <text
        y={top + (F64(i) + 0.78) * step}
        textLength={F64(line.char_count()) * set.size * letter_width}
        lengthAdjust="spacingAndGlyphs"
      >
        {line}
      </text>
    }
  </g>
}
