// Fields that have their label beside them, which are all but the table's.
import json { Json }
import ./entry { Kind }
import ./field { Field }

pub view LabeledField(label: Str, text: Str, on.enter: Text, ...Field) {
  <label class="entry">{label}<Field text={text} on.enter={on.enter(value)} .../></label>
}

// A field for a figure in millimeters.
pub view MmField<T: Json + Copy + Owned + Equal>(
  label: Str,
  mm: T,
  on.enter: T,
  kind: Kind = :size,
) {
  <LabeledField
    label={label}
    class.optional={kind == :limit}
    inputmode={keypad(kind)}
    placeholder={if kind == :limit { "no limit" } else { "—" }}
    text={entry.text_of(mm)}
    on.enter={on.enter(entry.read<T>(kind, label, value) else return)}
  />
}

// A phone's number pad has no minus sign.
fn keypad(kind: Kind) -> Literal {
  if kind == :position { "text" } else { "numeric" }
}
