// Dragging an item over the sheet, or its aim over the dial.
import browser
import ../model/design { Design }
import ../model/item { Item }
import ./editor
import ./history

// The design as the drag has it so far. It's neither saved nor a step to undo until the drag ends.
pub var draft: Design? = none
var is_pinching = false

pub live is_under_way = @draft is not none

// The page calls this once. The listener captures, since an item keeps its presses to itself.
pub fn watch_for_pinches() {
  document.on_pointerdown(press => note_press(press.is_primary), capture: true)
}

// A second finger anywhere on the page makes a pinch, which takes back the first one's drag, and
// starts none of its own.
fn note_press(is_first: Bool) {
  @is_pinching = not is_first
  if @is_pinching { cancel() }
}

pub fn cancel() { @draft = none }

// A view's hold on an item, from a pointer's press until it's let go. Other pointers are ignored.
// Once the drag has been canceled nothing more changes, though the pointer may still be down.
pub helper hold() {
  var held: Held? = none

  pub fn press(event: PointerEvent, item: u32) {
    @held = Held { pointer: event.id, item }
    if not @is_pinching { @draft = editor.design }
  }

  pub fn is_by(event: PointerEvent) -> Bool { @held?.pointer == event.id }

  pub fn follow(event: PointerEvent, make: fn(edit Item)) {
    if not is_by(event) { return }
    var next = @draft else return
    var changed = next.item(@held?.item else return) else return
    make(edit changed)
    next.update(changed) catch _ { panic("a drag doesn't rename an item") }
    @draft = next
  }

  // The pointer has lifted, so the drag is saved as one step to undo.
  pub fn finish(event: PointerEvent) {
    if let_go(event) { history.commit(@draft.take() else return) }
  }

  // The browser has taken the pointer away.
  pub fn abandon(event: PointerEvent) {
    if let_go(event) { cancel() }
  }

  fn let_go(event: PointerEvent) -> Bool {
    if not is_by(event) { return false }
    @held = none
    true
  }
}

data Held { pointer: Int, item: u32 }
