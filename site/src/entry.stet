// Fields that say why an entry is refused. The limits and their messages belong to each value's
// type, and reading the entry as JSON is how they're applied to any type.
import json { Json }
import widgets/toasts
import ./field { Field }
import ./lift { Limit }

const briefly = 10s
const until_closed = 0s

// A field for a size or a position, which keeps its old value if an entry is refused. No stamp
// tells her that a size is still the old one, so its notice stays.
pub view MmField<T: Json + Copy + Owned + Equal>(
  label: Str,
  mm: T,
  on.enter: T,
  is_position: Bool = false,
) {
  fn enter(typed: Str) {
    entered = parse_mm<T>(typed) catch e {
      return refuse(label, e.reason, duration: if is_position { briefly } else { until_closed })
    }

    on.enter(entered)
  }

  <label class="entry">
    {label}
    // A phone's number pad has no minus sign.
    <Field
      inputmode={if is_position { "text" } else { "numeric" }}
      placeholder="—"
      text={json.encode(mm)}
      on.enter={enter(value)}
    />
  </label>
}

// A field for a size that she can empty, for no limit.
pub view LimitField(label: Str, mm: Limit?, on.enter: Limit?) {
  fn enter(typed: Str) {
    if typed.is_blank() { return on.enter(none) }
    entered = parse_mm<Limit>(typed) catch e {
      return refuse(label, e.reason, duration: until_closed)
    }

    on.enter(entered)
  }

  <label class="entry">
    {label}
    <Field
      class="optional"
      inputmode="numeric"
      placeholder="no limit"
      text={mm.map(it => "{it}") else ""}
      on.enter={enter(value)}
    />
  </label>
}

type Refusal { reason: Text }

pub fn read_text<T: Json + Owned>(label: Str, typed: Str) -> T? {
  decode<T>(json.quote(typed.trim())) catch e {
    refuse(label, e.reason)
    return none
  }
}

// What a measurement becomes when she enters this. It's missing if the entry is blank or refused,
// since she wouldn't have typed over a figure that was right.
pub fn read_measurement<T: Json + Owned>(label: Str, typed: Str) -> T? {
  if typed.is_blank() { return none }
  parse_mm<T>(typed) catch e {
    report_emptied(label, e.reason)
    return none
  }
}

fn parse_mm<T: Json + Owned>(typed: Str) -> T {
  number = typed.trim().replace("−", "-").to_int()
    else fail Refusal { reason: "Enter a whole number of millimeters." }
  decode<T>("{number}")
}

fn decode<T: Json + Owned>(encoded: Str) -> T {
  json.decode<T>(encoded) catch e { fail Refusal { reason: "{e}" } }
}

pub fn refuse(label: Str, reason: Str, duration: Duration = briefly) {
  toasts.show("{label} wasn't changed. {reason}", kind: :error, duration: duration)
}

pub fn report_emptied(label: Str, reason: Str) {
  toasts.show("{label} is now empty. {reason}", kind: :error, duration: briefly)
}

pub fn refuse_block(reason: Str) {
  toasts.show("Nothing was pasted. {reason}", kind: :error, duration: briefly)
}
