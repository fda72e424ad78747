// The page's keyboard shortcuts, and all that's needed to hear them.
//
// They come by two routes. The toolkit's Listener is right for most, since it leaves a field or a
// dialog its own keys. But it would leave Ctrl+Z to the browser there too, which knows only of
// typing, and takes that back in whichever field it was. So Undo and Redo are heard on the
// document, before any element gets them. A field takes part by being one of views/field.stet's,
// and a dialog by being an UndoableSheet.
import browser
import widgets/dialog
import widgets/shortcuts { Command }
import ./state/drag
import ./state/editor
import ./state/history
import ./views/field { take_back_typing }

pub type Shortcut = undo | redo | remove | cancel

const heard_on_document: List<Command<Shortcut>> = [
  Command { id: :undo, label: "Undo", keys: "mod+z" },
  Command { id: :redo, label: "Redo", keys: "mod+shift+z" },
]

const heard_by_listener: List<Command<Shortcut>> = [
  Command { id: :remove, label: "Remove the selected item", keys: "delete" },
  Command { id: :cancel, label: "Cancel a drag", keys: "escape" },
]

pub const all = heard_on_document + heard_by_listener

// This has to be the page's outermost element, which hears keys even when nothing has the focus.
pub view WithShortcuts(children: view(), ...div) {
  var listener = shortcuts.Listener()

  // Escape is left to close a menu unless there's a drag to cancel.
  live available = heard_by_listener.filter(it => it.id != :cancel or drag.is_under_way)

  <div
    on.mount={document.on_keydown(press => hear_on_document(press), capture: true)}
    on.keydown={if @listener.press(event, @available) is some(id) { run(id) }}
    ...
  >
    children()
  </div>
}

// A dialog that edits the design, so Undo and Redo go on working. Any other dialog stops them, lest
// they change the design behind it.
pub view UndoableSheet(label: Str, children: view(), on.close) {
  <dialog.Sheet side={:right} aria-label={label} data-allows-undo="" on.close={on.close()}>
    children()
  </dialog.Sheet>
}

// The toolkit keeps no list of the dialogs that are open, so this looks for one without that mark.
fn is_undo_stopped() -> Bool {
  document.query_selector("dialog[open]:not([data-allows-undo])") is not none
}

fn hear_on_document(press: KeyboardEvent) {
  keys = shortcuts.keys_of(KeyEvent {
    key: press.key,
    code: press.code,
    shift: press.shift_key,
    ctrl: press.ctrl_key,
    alt: press.alt_key,
    meta: press.meta_key,
  })

  command = heard_on_document.first_where(it => it.keys == keys) else return
  press.prevent_default()
  if not is_undo_stopped() { run(command.id) }
}

fn run(shortcut: Shortcut) {
  match shortcut {
    :undo => if not take_back_typing() { history.step_back() }
    :redo => if history.can_redo {
      take_back_typing()
      history.step_forward()
    }
    :remove => editor.remove_selected()
    :cancel => drag.cancel()
  }
}
