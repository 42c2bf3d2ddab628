// The keys for Undo and Redo, which the page takes from the browser even in a field.
import widgets/shortcuts { Command }

pub type Shortcut = undo | redo

const commands = [
  Command { id: Shortcut.undo, label: "Undo", keys: "mod+z" },
  Command { id: Shortcut.redo, label: "Redo", keys: "mod+shift+z" },
]

var listener = shortcuts.Listener()

pub fn press(event: KeyEvent) -> Shortcut? {
  @listener.press(KeyEvent { ..event, in_text_field: false }, commands)
}
