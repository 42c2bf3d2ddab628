// Fields that say why an entry is refused. The limits and their messages belong to each value's
// type, and reading the entry as JSON is how they're applied to any type.
import browser
import json { Json }
import widgets/toasts

// A field stores its entry when it loses the focus, which it keeps while the page is printed,
// hidden or closed. Without this, the sheets or the saved job would have her old figure.
task store_unfinished_entry {
  loop {
    await Window.wait_for(["beforeprint", "visibilitychange", "pagehide"])
    if document.active_element?.as<HTMLInputElement>() is some(field) {
      field.blur()
      field.focus(prevent_scroll: true)
    }
  }
}

pub view MmField<T: Json + Copy + Owned + Equal>(
  label: Str,
  mm: T,
  on.enter: T,
  is_signed: Bool = false,
) {
  <label class="entry">
    {label}
    // A phone's number pad has no minus sign.
    <input
      inputmode={if is_signed { "text" } else { "numeric" }}
      placeholder="—"
      value={json.encode(mm)}
      on.change={on.enter(read_mm<T>(label, value) else return)}
    />
  </label>
}

pub fn read_mm<T: Json + Owned>(label: Str, typed: Str) -> T? {
  number = typed.trim().replace("−", "-").to_int() else {
    refuse(label, "Enter a whole number of millimeters.")
    return none
  }

  decode<T>(label, "{number}")
}

pub fn read_text<T: Json + Owned>(label: Str, typed: Str) -> T? {
  decode<T>(label, json.quote(typed.trim()))
}

fn decode<T: Json + Owned>(label: Str, encoded: Str) -> T? {
  json.decode<T>(encoded) catch e {
    refuse(label, "{e}")
    return none
  }
}

pub fn refuse(label: Str, reason: Str) {
  toasts.show("{label} wasn't changed. {reason}", kind: :error, duration: 10s)
}
