// The notices that tell her what became of a refused entry, and why it was refused.
import widgets/toasts

const briefly = 10s
pub const until_closed = 0s

pub fn say_unchanged(label: Str, reason: Str, duration: Duration = briefly) {
  toasts.show("{label} wasn't changed. {reason}", kind: :error, duration: duration)
}

pub fn say_emptied(label: Str, reason: Str) {
  toasts.show("{label} is now empty. {reason}", kind: :error, duration: briefly)
}

pub fn say_not_pasted(reason: Str) {
  toasts.show("Nothing was pasted. {reason}", kind: :error, duration: briefly)
}
