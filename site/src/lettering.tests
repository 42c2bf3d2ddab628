test "wrapping loses no word" (sentence: Text, columns: u8) {
  expect wrap(sentence, columns).join(" ") == sentence.words().list().join(" ")
}

// Its last word is a single figure, as in "Out of reach at landings 3, 2".
fn warning_of(characters: Int, letter: Str = "W") -> Text { "{letter.repeat(characters - 2)} 2" }

test "a warning of up to 40 characters has one line, which fits the stamp" {
  warning = warning_of(each(3..=40), letter: each("W", "é"))
  long = each("Fails at landing 1", "Fails at landings {"12, ".repeat(60)}G")
  set = set_to_fit([long, warning, "Do not cut"], each(40.0, 56.0))
  expect set.lines[set.lines.size - 2..] == [warning, "Do not cut"]
  expect F64(warning.char_count()) * set.size * letter_width <= width
}

test "the type is no smaller for a warning that fitted its line, or that's too long for one" {
  expect set_to_fit([warning_of(23), "Do not cut"], 56.0).size == 18.0
  long = set_to_fit(["Fails at landings 18, 17, 16, 15, 4, 3, 2", "Do not cut"], 56.0)
  expect long.lines == ["Fails at landings 18, 17,", "16, 15, 4, 3, 2", "Do not cut"]
}
