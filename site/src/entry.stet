// Fields that say why an entry is refused. The limits and their messages belong to each value's
// type, and reading the entry as JSON is how they're applied to any type.
import browser
import json { Json }
import widgets/toasts
import ./lift { Limit }
import ./undo_keys

// A field stores its entry when it loses the focus, which it keeps while the page is printed,
// hidden or closed. Without this, the sheets or the saved job would have her old figure.
task store_unfinished_entry {
  loop {
    await Window.wait_for(["beforeprint", "visibilitychange", "pagehide"])
    if document.active_element?.as<HTMLInputElement>() is some(field) { finish_entry(field) }
  }
}

fn finish_entry(field: HTMLInputElement) {
  field.blur()
  field.focus(prevent_scroll: true)
}

// The focused field would keep what's half typed, and enter it as she left. The entry is finished
// too, or the browser would see no change if she then typed the old figure back.
pub fn replace_typing(text: Str) {
  field = document.active_element?.as<HTMLInputElement>() else return
  field.value = text
  finish_entry(field)
}

// Where she put the focus. The browser's own Undo moves it, and says so only after its edit.
var focused: HTMLElement? = none

task follow_focus {
  document.on_focusin(_ => @focused = document.active_element?.as<HTMLElement>())
}

// Every field that she types in is one of these. It shows `text`, which is what the job has there,
// unless she has typed something that she hasn't yet entered.
pub view Field(text: Str, on.enter: Text, ...input) {
  var typing: Text? = none

  fn finish(shown: Str) {
    @typing = none
    if shown != text { on.enter(shown) }
  }

  // Unless she's typing, the keys for Undo and Redo go on to the page.
  fn press(event: KeyEvent, shown: Str) {
    if @typing is none { return }
    if event.key == "Enter" { return finish(shown) }
    shortcut = undo_keys.press(event) else return
    event.stop_propagation()
    if shortcut == :undo { @typing = none }
  }

  // The browser's own Undo and Redo go through all that she has typed, even in fields that she has
  // left, and would change a field's text but not the job.
  fn before_edit(event: TextEvent) {
    if is_from_history(event) { event.prevent_default() }
    if event.input_type == "historyUndo" { @typing = none }
  }

  // If a script calls those, the field hears only afterward. The text goes back before the focus
  // does, or leaving would enter it.
  fn put_back(event: TextEvent) {
    @typing = none
    field = browser.event_of(event.handle)?.target?.as<HTMLInputElement>() else return
    field.value = text
    if @focused is some(element) { element.focus() }
  }

  // The browser sends no `change` if she types what it last saw there, though that may have been
  // undone since. So Enter and leaving the field finish her typing too.
  <input
    value={@typing else text}
    on.keydown={press(event, value)}
    on.beforeinput={before_edit(event)}
    on.input={if is_from_history(event) { put_back(event) } else { @typing = value }}
    on.change={finish(value)}
    on.blur={if @typing is not none { finish(value) }}
    ...
  />
}

fn is_from_history(event: TextEvent) -> Bool { event.input_type is "historyUndo" | "historyRedo" }

const briefly = 10s
const until_closed = 0s

// A field for a size or a position, which keeps its old value if an entry is refused. No stamp
// tells her that a size is still the old one, so its notice stays.
pub view MmField<T: Json + Copy + Owned + Equal>(
  label: Str,
  mm: T,
  on.enter: T,
  is_position: Bool = false,
) {
  fn enter(typed: Str) {
    entered = parse_mm<T>(typed) catch e {
      return refuse(label, e.reason, duration: if is_position { briefly } else { until_closed })
    }

    on.enter(entered)
  }

  <label class="entry">
    {label}
    // A phone's number pad has no minus sign.
    <Field
      inputmode={if is_position { "text" } else { "numeric" }}
      placeholder="—"
      text={json.encode(mm)}
      on.enter={enter(value)}
    />
  </label>
}

// A field for a size that she can empty, for no limit.
pub view LimitField(label: Str, mm: Limit?, on.enter: Limit?) {
  fn enter(typed: Str) {
    if typed.is_blank() { return on.enter(none) }
    entered = parse_mm<Limit>(typed) catch e {
      return refuse(label, e.reason, duration: until_closed)
    }

    on.enter(entered)
  }

  <label class="entry">
    {label}
    <Field
      class="optional"
      inputmode="numeric"
      placeholder="no limit"
      text={mm.map(it => "{it}") else ""}
      on.enter={enter(value)}
    />
  </label>
}

type Refusal { reason: Text }

pub fn read_text<T: Json + Owned>(label: Str, typed: Str) -> T? {
  decode<T>(json.quote(typed.trim())) catch e {
    refuse(label, e.reason)
    return none
  }
}

// What a measurement becomes when she enters this. It's missing if the entry is blank or refused,
// since she wouldn't have typed over a figure that was right.
pub fn read_measurement<T: Json + Owned>(label: Str, typed: Str) -> T? {
  if typed.is_blank() { return none }
  parse_mm<T>(typed) catch e {
    report_emptied(label, e.reason)
    return none
  }
}

fn parse_mm<T: Json + Owned>(typed: Str) -> T {
  number = typed.trim().replace("−", "-").to_int()
    else fail Refusal { reason: "Enter a whole number of millimeters." }
  decode<T>("{number}")
}

fn decode<T: Json + Owned>(encoded: Str) -> T {
  json.decode<T>(encoded) catch e { fail Refusal { reason: "{e}" } }
}

pub fn refuse(label: Str, reason: Str, duration: Duration = briefly) {
  toasts.show("{label} wasn't changed. {reason}", kind: :error, duration: duration)
}

pub fn report_emptied(label: Str, reason: Str) {
  toasts.show("{label} is now empty. {reason}", kind: :error, duration: briefly)
}

pub fn refuse_block(reason: Str) {
  toasts.show("Nothing was pasted. {reason}", kind: :error, duration: briefly)
}
