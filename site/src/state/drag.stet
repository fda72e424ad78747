// Dragging an item over the sheet, or its aim over the dial.
import ../model/design { Design }
import ../model/item { Item }
import ./editor
import ./history

// The design as the drag has it so far. It's neither saved nor a step to undo until the drag ends.
pub var draft: Design? = none
var is_pinching = false

pub live is_under_way = @draft is not none

// Hears of each pointer that comes down anywhere on the page. A second finger makes a pinch, which
// takes back the first one's drag, and starts none of its own.
pub fn note_press(is_first: Bool) {
  @is_pinching = not is_first
  if @is_pinching { cancel() }
}

pub fn begin() {
  if not @is_pinching { @draft = editor.design }
}

// This does nothing once the drag has been canceled, though the pointer may still be down.
pub fn change_item(id: u32, make: fn(edit Item)) {
  var next = @draft else return
  var changed = next.item(id) else return
  make(edit changed)
  next.update(changed) catch _ { panic("a drag doesn't rename an item") }
  @draft = next
}

pub fn finish() { history.commit(@draft.take() else return) }

pub fn cancel() { @draft = none }
