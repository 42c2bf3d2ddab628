import unicode

fn named(names: [Str]) -> Survey {
  Survey {
    span: 900,
    landings: List.filled_by(names.size, i => Landing { id: u32(i), name: names[i] }),
  }
}

test "a wall is known only once all its readings are taken" {
  landing = Landing { id: 0, name: "G", left: 410, front_1: 240, back_1: 1500, back_2: 1512 }
  expect landing.wall(:left, 900) == Wall.left(410)
  expect landing.wall(:back, 900) == Wall.back(1500, 1512, 900)
  expect landing.wall(:right, 900) is none and landing.wall(:front, 900) is none
  expect not landing.has_all_readings()
}

test "a new landing counts on from its neighbors, and has no readings" {
  var survey = named(["Roof", "7", "3", "Lobby"])
  survey.add_landing(:top)
  survey.add_landing(:bottom)
  expect survey.landings.first() == Landing { id: 4, name: "8" }
  expect survey.landings.last() == Landing { id: 5, name: "2" }
}

test "added landings never share a name or an id" (ends: List<End>) {
  var survey = named(["1", "2", "G"])
  for end in ends { survey.add_landing(end) }
  expect not survey.has_repeats()
  expect Set.of(survey.landings.map(landing => landing.id)).size == ends.size + 3
}

test "a correction changes only the landing that it names" {
  var survey = named(["2", "1"])
  survey.rename("1", "G")
  survey.record("G", :left, 5)
  survey.record("Gone", :left, 6)
  survey.rename("Gone", "3")
  expect survey.landings == [Landing { id: 0, name: "2" }, Landing { id: 1, name: "G", left: 5 }]
}

expect named(["2", "G", " G "]).has_repeats()

fn takes_both(name: Str, other: Str) -> Bool {
  var survey = named([name, "3"])
  survey.rename("3", other)
  survey.has_landing(other)
}

test "no character that leaves no ink makes a new name" {
  for code in 0..0xe1000 {
    unseen = Char.of(code) else continue
    if not unseen.is_space() and not unicode.is_default_ignorable(unseen) { continue }
    for name in ["{unseen}Level 0", "Level {unseen}0", "Level 0{unseen}"] {
      expect not takes_both("Level 0", name) and not takes_both(name, "Level 0")
    }

    var survey = named(["2{unseen}", "1"])
    survey.add_landing(:top)
    expect survey.landings[0].name == "3"
  }
}

test "names are the same if they print the same, and not otherwise" {
  expect not takes_both("Café", "Cafe\u{301}")
  expect takes_both("Café", "Cafe") and takes_both("B", "b") and takes_both("1 1", "11")
}
