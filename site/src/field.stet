// The text field that she types in. It alone holds what's half typed, decides when that's entered,
// and keeps the browser's own Undo away from what has been.
import browser
import ./undo_keys

// A field stores its entry when it loses the focus, which it keeps while the page is printed,
// hidden or closed. Without this, the sheets or the saved job would have her old figure.
task store_unfinished_entry {
  loop {
    await Window.wait_for(["beforeprint", "visibilitychange", "pagehide"])
    input = document.active_element?.as<HTMLInputElement>() else continue
    input.blur()
    input.focus(prevent_scroll: true)
  }
}

// Where she put the focus. The browser's own Undo moves it, and says so only after its edit.
var focused: HTMLElement? = none

task follow_focus {
  document.on_focusin(_ => @focused = document.active_element?.as<HTMLElement>())
}

// What becomes of text that's pasted into a field. If it's `taken`, the job has a new figure for
// the field, in place of her typing. If it's `refused`, her typing stays.
pub type Pasted = typed_in | taken | refused

fn type_in(_: Str) -> Pasted { :typed_in }

// Every field that she types in is one of these. It shows `text`, which is what the job has there,
// unless she has typed something that she hasn't yet entered.
pub view Field(
  text: Str,
  on.enter: Text,
  offer_paste: later nonblocking fn(Str) -> Pasted = type_in,
  ...input,
) {
  var typing: Text? = none

  fn finish(shown: Str) {
    @typing = none
    if shown != text { on.enter(shown) }
  }

  // Unless she's typing, the keys for Undo and Redo go on to the page.
  fn press(event: KeyEvent, shown: Str) {
    if @typing is none { return }
    if event.key == "Enter" { return finish(shown) }
    shortcut = undo_keys.press(event) else return
    event.stop_propagation()
    if shortcut == :undo { @typing = none }
  }

  fn paste(event: TextEvent) {
    pasted = offer_paste(event.text)
    if pasted != :typed_in { event.prevent_default() }
    if pasted == :taken { @typing = none }
  }

  // The browser's own Undo and Redo go through all that she has typed, even in fields that she has
  // left, and would change a field's text but not the job.
  fn before_edit(event: TextEvent) {
    if is_from_history(event) { event.prevent_default() }
    if event.input_type == "historyUndo" { @typing = none }
  }

  // If a script calls those, the field hears only afterward. The text goes back before the focus
  // does, or leaving would enter it.
  fn put_back(event: TextEvent) {
    @typing = none
    input = browser.event_of(event.handle)?.target?.as<HTMLInputElement>() else return
    input.value = text
    if @focused is some(element) { element.focus() }
  }

  // The browser sends no `change` if she types what it last saw there, though that may have been
  // undone since. So Enter and leaving the field finish her typing too.
  <input
    value={@typing else text}
    on.keydown={press(event, value)}
    on.paste={paste(event)}
    on.beforeinput={before_edit(event)}
    on.input={if is_from_history(event) { put_back(event) } else { @typing = value }}
    on.change={finish(value)}
    on.blur={if @typing is not none { finish(value) }}
    ...
  />
}

fn is_from_history(event: TextEvent) -> Bool { event.input_type is "historyUndo" | "historyRedo" }
