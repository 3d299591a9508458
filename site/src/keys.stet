// The page's keyboard shortcuts.
import widgets/shortcuts { Command }
import ./edits
import ./typing

type Action = undo | redo

const commands: List<Command<Action>> = [
  Command { id: :undo, label: "Undo", keys: "mod+z" },
  Command { id: :redo, label: "Redo", keys: "mod+shift+z" },
  Command { id: :redo, label: "Redo", keys: "mod+y" },
]

var listener = shortcuts.Listener()

// A text field would usually keep these keys for the browser's own undo.
pub fn press(event: KeyEvent) {
  wanted = @listener.press(KeyEvent { ..event, in_text_field: false }, commands) else return
  if typing.is_unfinished() {
    // It's all taken back at once, so there's never a part of it to redo.
    if wanted is :undo { typing.take_back() }
  } else {
    typing.select_if_changed()
    match wanted {
      :undo => edits.undo()
      :redo => edits.redo()
    }
  }

  event.prevent_default()
  event.stop_propagation()
}
