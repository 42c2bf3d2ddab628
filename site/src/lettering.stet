// The words of the stamp, in lines. Their type shrinks until there's room to name every landing,
// and no short warning is broken.
import ./verdict { Verdict }

pub const width = 190.0
pub const line_spacing = 1.2
pub const letter_width = 0.45

// A landing's name that's left alone on a line can be read as part of the drawing beneath it.
const longest_unbroken = 40

pub data Lettering { size: F64, lines: List<Text> }

// How some lines read when they're run together, with a space after each.
pub spec fn run_together(lines: [Text]) -> [u8] { lines.flat_map(line => line.bytes + " ".bytes) }

// All the words of some sentences, in order, with a space after each.
pub spec fn words_of(sentences: [Text]) -> [u8] { sentences.flat_map(it => spaced_words(it)) }

pub spec fn spaced_words(sentence: Str) -> [u8] {
  sentence.bytes.word_list().flat_map(word => word + " ".bytes)
}

pub fn for_verdict(verdict: Verdict, height: F64) -> Lettering? {
  claim (result is none) == verdict.fits()
  claim if result is some(set) {
    run_together(set.lines) == words_of(verdict.warnings()) + spaced_words("Do not cut")
  }

  if verdict.fits() { return none }
  set_to_fit(verdict.warnings() + ["Do not cut"], height)
}

fn set_to_fit(sentences: [Text], height: F64) -> Lettering {
  claim run_together(result.lines) == words_of(sentences)

  var size = 18.0
  loop {
    columns = (width / (size * letter_width)).to_int_clamped(1, 100_000)
    lines = sentences.flat_map(sentence => wrap(sentence, columns))
    is_broken = sentences.any(it => columns < it.char_count() <= longest_unbroken)
    if not is_broken and F64(lines.size) * size * line_spacing <= height {
      return Lettering { size, lines }
    }

    size *= 0.9
  }
}

fn wrap(sentence: Str, columns: Int) -> List<Text> {
  claim run_together(result) == spaced_words(sentence)

  var lines = List<Text>()
  words = sentence.words().list()
  for at, word in words {
    invariant run_together(lines) == words[..at].flat_map(it => it.bytes + " ".bytes)

    if lines.last() is some(last) and last.char_count() + word.char_count() < columns {
      lines[lines.size - 1].add(" {word}")
    } else {
      lines.push(word)
    }
  }

  lines
}
