// Reads what she has entered in a field, and decides what becomes of an entry that's refused. Each
// value's type has its own range and the message for it, and reading the entry as JSON is how
// they're applied to any type. An empty field is JSON's null, which only an optional takes.
import json { Json }
import ./refusal { say_emptied, say_unchanged, until_closed }

pub type Kind = measurement | size | limit | position | name

// The value that the job is to have, or none if it's to stay as it was. T is an optional for a
// measurement or a limit, since those can be empty.
pub fn read<T: Json + Owned>(kind: Kind, label: Str, typed: Str) -> T? {
  parse<T>(kind, typed) catch e {
    match kind {
      // She wouldn't have typed over a figure that was right.
      :measurement => {
        say_emptied(label, e.reason)
        return empty<T>()
      }
      // No stamp tells her that a size is still the old one, so its notice stays.
      :size | :limit => say_unchanged(label, e.reason, duration: until_closed)
      :position | :name => say_unchanged(label, e.reason)
    }

    return none
  }
}

// What a field shows for a figure that may be missing.
pub fn text_of<T: Json>(mm: T) -> Text {
  encoded = json.encode(mm)
  if encoded == "null" { "" } else { encoded }
}

type Unreadable { reason: Text }

fn parse<T: Json + Owned>(kind: Kind, typed: Str) -> T {
  if kind == :name { return decode<T>(json.quote(typed.trim())) }
  if typed.is_blank() and empty<T>() is some(nothing) { return nothing }
  number = typed.trim().replace("−", "-").to_int()
    else fail Unreadable { reason: "Enter a whole number of millimeters." }
  decode<T>("{number}")
}

// It's none unless T is an optional.
fn empty<T: Json + Owned>() -> T? { json.try_decode<T>("null") }

fn decode<T: Json + Owned>(encoded: Str) -> T {
  json.decode<T>(encoded) catch e { fail Unreadable { reason: "{e}" } }
}
