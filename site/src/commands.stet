// The page's keyboard shortcuts.
import widgets/shortcuts { Command }
import ./editor

pub type Shortcut = undo | redo | remove | cancel

pub const all: List<Command<Shortcut>> = [
  Command { id: :undo, label: "Undo", keys: "mod+z" },
  Command { id: :redo, label: "Redo", keys: "mod+shift+z" },
  Command { id: :remove, label: "Remove the selected item", keys: "delete" },
  Command { id: :cancel, label: "Cancel a drag", keys: "escape" },
]

// Escape is left to close a menu unless there's a drag to cancel.
pub live available = all.filter(command => command.id != :cancel or editor.is_dragging)

pub fn run(shortcut: Shortcut) {
  match shortcut {
    :undo => editor.step_back()
    :redo => editor.step_forward()
    :remove => editor.remove_selected()
    :cancel => editor.cancel_drag()
  }
}
