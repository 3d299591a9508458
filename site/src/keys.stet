// The page's keyboard shortcuts.
import widgets/shortcuts { Command }
import ./state

type Action = undo | redo

const commands: List<Command<Action>> = [
  Command { id: :undo, label: "Undo", keys: "mod+z" },
  Command { id: :redo, label: "Redo", keys: "mod+shift+z" },
  Command { id: :redo, label: "Redo", keys: "mod+y" },
]

var listener = shortcuts.Listener()

pub fn press(event: KeyEvent) {
  wanted = @listener.press(event, commands) else return
  match wanted {
    :undo => state.undo()
    :redo => state.redo()
  }

  event.prevent_default()
  event.stop_propagation()
}

// A text field usually keeps these keys for itself. But the focus is always in some cell while a
// run is typed, so a cell that isn't being edited passes them on.
pub fn press_in_idle_cell(event: KeyEvent) { press(KeyEvent { ..event, in_text_field: false }) }
