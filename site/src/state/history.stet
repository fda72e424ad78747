// The steps to undo and redo.
import extra/undo { History }
import ../model/design { Design }
import ./drag
import ./notices
import ./saved

var steps = History<Design>.new(max_steps: Size.largest())

pub live can_undo = @steps.can_undo()
pub live can_redo = @steps.can_redo()

// Saves a design as one step to undo. It returns false if another tab had got there first.
pub fn commit(next: Design) -> ignorable Bool {
  if next == saved.design { return true }
  @steps.record(saved.design)
  saved.save(next)
}

// In the middle of a drag, Undo takes back just the drag.
pub fn step_back() {
  if drag.is_under_way { return drag.cancel() }
  var restored = copy saved.design
  if @steps.undo(edit restored) { saved.save(restored) }
  if notices.promises(restored) { notices.withdraw_promise() }
}

pub fn step_forward() {
  drag.cancel()
  var restored = copy saved.design
  if @steps.redo(edit restored) { saved.save(restored) }
}

// Once another tab has changed the design, finishing a drag or undoing would erase its work.
pub fn forget() {
  drag.cancel()
  @steps.clear()
  notices.withdraw_promise()
}
