test "wrapping loses no word" (sentence: Text, columns: u8) {
  expect wrap(sentence, columns).join(" ") == sentence.words().list().join(" ")
}
