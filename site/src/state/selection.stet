// The item that's selected.
import ./drag
import ./editor

pub var id: u32? = 1

// The item may since have been removed, so it's looked up afresh.
pub live item = if @id is some(chosen) { editor.design.item(chosen) } else { none }

pub fn select(wanted: u32?) {
  // The dial goes with its item, so nothing would ever end a drag on it.
  if wanted != @id { drag.cancel() }
  @id = wanted
}
