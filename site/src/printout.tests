import ./job { sample_job }

test "the sample takes 22 sheets of A4, and each strip begins on a new one" {
  sheets = Printout(sample_job).sheets

  // The strips are 960, 1630, 920 and 1660 mm long.
  expect sheets.filter(it => it.piece == 0).map(it => "{it.letter} {it.pieces}")
    == ["A 4", "E 7", "M 4", "R 7"]
  expect sheets.size == 22
  expect Printout(Job { ..sample_job, paper: :a3 }).sheets.size == 3 + 5 + 3 + 5
}
