// What the installer measures. Two trial plumb lines, T1 and T2, hang near the front of the shaft,
// with T1 on the left as she looks in from a landing. All readings are whole millimeters.
import fields
import json { Json }
import unicode

pub table Side | label: Str {
  left         | "Left"
  right        | "Right"
  front        | "Front"
  back         | "Back"
}

pub type Reading = Int where 0 <= it <= 9999, "Enter 0 to 9999 mm."
pub type Span = Int where 200 <= it <= 9999, "Enter 200 to 9999 mm."
pub type Name = Text where not it.is_blank() and it.char_count() <= 16, "Use 1 to 16 characters."

// The distances from the trial lines to the walls at one floor. A reading is none until it's taken.
pub data Landing {
  key id: u32,
  name: Name,
  left: Reading? = none,
  right: Reading? = none,
  front_1: Reading? = none,
  front_2: Reading? = none,
  back_1: Reading? = none,
  back_2: Reading? = none,
}

pub Landing is Json
pub Landing is fields.Fields

// The six ways in which she runs the tape at a landing. Each is named for its field.
pub table Tape | label: Str {
  left         | "T1 left"
  right        | "T2 right"
  front_1      | "T1 front"
  front_2      | "T2 front"
  back_1       | "T1 back"
  back_2       | "T2 back"
}

pub fn Tape.label_at(self, landing: Name) -> Text { "{@label} at landing {landing}" }

pub fn Landing.reading(self, tape: Tape) -> Reading? {
  [@left, @right, @front_1, @front_2, @back_1, @back_2][Int(tape)]
}

pub fn Landing.with_reading(self, tape: Tape, reading: Reading?) -> Landing {
  claim every other: Tape {
    result.reading(other) == if other == tape { reading } else { @reading(other) }
  }

  match tape {
    :left => Landing { ..self, left: reading }
    :right => Landing { ..self, right: reading }
    :front_1 => Landing { ..self, front_1: reading }
    :front_2 => Landing { ..self, front_2: reading }
    :back_1 => Landing { ..self, back_1: reading }
    :back_2 => Landing { ..self, back_2: reading }
  }
}

// A straight wall, by how far out it stands from T1 and from T2, which are `span` apart. A side
// wall has only one reading, so it's taken to be square to the line from T1 to T2.
pub type Wall =
  | left(at_1: Reading)
  | right(at_2: Reading, span: Span)
  | front(at_1: Reading, at_2: Reading, span: Span)
  | back(at_1: Reading, at_2: Reading, span: Span)

pub fn Landing.wall(self, side: Side, span: Span?) -> Wall? {
  // A wall is known just when all that places it has been measured, and then it stands there.
  claim (result is none) == match side {
    :left => @left is none
    :right => @right is none or span is none
    :front => @front_1 is none or @front_2 is none or span is none
    :back => @back_1 is none or @back_2 is none or span is none
  }

  claim if result is some(wall) {
    match wall {
      :left(at_1) => side == :left and @left == at_1
      :right(at_2, apart) => side == :right and @right == at_2 and span == apart
      :front(at_1, at_2, apart) =>
        side == :front and @front_1 == at_1 and @front_2 == at_2 and span == apart
      :back(at_1, at_2, apart) =>
        side == :back and @back_1 == at_1 and @back_2 == at_2 and span == apart
    }
  }

  match side {
    :left => :left(try @left)
    :right => :right(try @right, try span)
    :front => :front(try @front_1, try @front_2, try span)
    :back => :back(try @back_1, try @back_2, try span)
  }
}

pub fn Landing.has_all_readings(self) -> Bool {
  claim result == every tape: Tape { @reading(tape) is not none }

  [@left, @right, @front_1, @front_2, @back_1, @back_2].all(reading => reading is not none)
}

// `span` is the distance from T1 to T2, and is none until it's measured. The landings run from the
// top of the shaft down.
pub data Survey { span: Span?, landings: List<Landing> }

pub Survey is Json {
  version = 2
  fn upgrade(take old: SurveyV1) -> Survey {
    Survey { span: if old.has_span { old.span } else { none }, landings: old.landings }
  }
}

// A survey as earlier versions saved it. If `has_span` is false, `span` is another shaft's.
data SurveyV1 { span: Span, has_span: Bool = true, landings: List<Landing> }
pub SurveyV1 is Json

pub type End = top | bottom

// Adds a landing with no readings, since a copied reading could pass for one that was taken.
pub fn Survey.add_landing(edit self, end: End) {
  landing = Landing { id: @unused_id(), name: @next_name(end) }
  match end {
    :top => @landings.insert(0, landing)
    :bottom => @landings.push(landing)
  }
}

fn Survey.unused_id(self) -> u32 {
  var id: u32 = 0
  while @landings.any(landing => landing.id == id) { id += 1 }
  id
}

// Counts on from the numbered floor that's nearest to that end.
fn Survey.next_name(self, end: End) -> Name {
  numbers = @landings.filter_map(landing => i32.of(try landing.name.to_int()))
  (nearest, step) = if end == :top { (numbers.first(), 1) } else { (numbers.last(), -1) }
  var number = Int(nearest else 0) + step
  while @landings.any(landing => are_alike(landing.name, "{number}")) { number += step }
  "{number}"
}

pub fn Survey.has_landing(self, name: Str) -> Bool { @landings.any(it => it.name == name) }

pub fn Survey.record(edit self, name: Str, tape: Tape, reading: Reading?) {
  claim identical(self, Survey { ..old self, landings: @landings })
  claim @landings.size == old @landings.size

  // The harm: no reading changes but the one that she entered.
  claim every i in 0..@landings.size {
    (was, now) = ((old @landings)[i], @landings[i])
    now.id == was.id and now.name == was.name and every other: Tape {
      now.reading(other)
        == if was.name == name and other == tape { reading } else { was.reading(other) }
    }
  }

  @landings = @landings.map(it => if it.name == name { it.with_reading(tape, reading) } else { it })
}

// What can be seen of a name on the stamp, which prints a run of spaces as one.
pub fn as_printed(name: Str) -> Text {
  var inked = ""
  for char in name.chars {
    if not unicode.is_default_ignorable(char) { inked.push_char(char) }
  }

  unicode.words(unicode.nfc(inked)).join(" ")
}

// A new name has to meet the rule for saved jobs, which is `are_distinct`, and to look new too.
fn are_alike(name: Str, other: Str) -> Bool {
  name.trim() == other.trim() or as_printed(name) == as_printed(other)
}

pub fn Survey.can_rename(self, name: Str, to: Str) -> Bool {
  not @landings.any(it => it.name != name and are_alike(it.name, to))
}

pub fn Survey.rename(edit self, name: Str, to: Name) {
  if not @can_rename(name, to) { return }
  @landings = @landings.map(it => if it.name == name { Landing { ..it, name: to } } else { it })
}

// A warning that named one of two landings with the same name would send her to the wrong floor.
pub spec fn are_distinct(landings: [Landing]) -> Bool {
  every later in 0..landings.size {
    every earlier in 0..later {
      (one, other) = (landings[earlier], landings[later])
      one.id != other.id and one.name.trim() != other.name.trim()
    }
  }
}

pub fn Survey.has_repeats(self) -> Bool {
  claim result == not are_distinct(@landings)

  var ids = Set<u32>(), names = Set<Text>()
  for at, landing in @landings {
    invariant are_distinct(@landings[..at])
    invariant every id: u32 {
      ids.has(id) == any i in 0..at { @landings[i].id == id }
    }

    invariant every seen: Text {
      names.has(seen) == any i in 0..at { @landings[i].name.trim() == seen }
    }

    name = landing.name.trim()
    if ids.has(landing.id) or names.has(name) { return true }
    ids.add(landing.id)
    names.add(name)
  }

  false
}
