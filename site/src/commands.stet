// The page's keyboard shortcuts.
import browser
import widgets/shortcuts { Command }
import ./state/drag
import ./state/editor
import ./state/history
import ./views/field { take_back_typing }

pub type Shortcut = undo | redo | remove | cancel

const undo_and_redo: List<Command<Shortcut>> = [
  Command { id: :undo, label: "Undo", keys: "mod+z" },
  Command { id: :redo, label: "Redo", keys: "mod+shift+z" },
]

const others: List<Command<Shortcut>> = [
  Command { id: :remove, label: "Remove the selected item", keys: "delete" },
  Command { id: :cancel, label: "Cancel a drag", keys: "escape" },
]

pub const all = undo_and_redo + others

// What the page's Listener runs. Escape is left to close a menu unless there's a drag to cancel.
pub live available = others.filter(command => command.id != :cancel or drag.is_under_way)

// Hears every key, even in a field or a dialog. The Listener would leave Undo and Redo to the
// browser there, which knows only of typing, and takes that back in whichever field it was.
pub fn undo_by_key(press: KeyboardEvent) {
  keys = shortcuts.keys_of(KeyEvent {
    key: press.key,
    code: press.code,
    shift: press.shift_key,
    ctrl: press.ctrl_key,
    alt: press.alt_key,
    meta: press.meta_key,
  })

  command = undo_and_redo.first_where(it => it.keys == keys) else return
  press.prevent_default()
  if document.query_selector("dialog[open]:not([data-allows-undo])") is none { run(command.id) }
}

pub fn run(shortcut: Shortcut) {
  match shortcut {
    :undo => if not take_back_typing() { history.step_back() }
    :redo => if history.can_redo {
      take_back_typing()
      history.step_forward()
    }
    :remove => editor.remove_selected()
    :cancel => drag.cancel()
  }
}
