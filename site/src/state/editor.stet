// The design that's shown, and the edits that can be made to it. Each is one step to undo.
import widgets/toasts
import ../model/body { Body, Spot }
import ../model/design { Design, Refusal }
import ../model/item { Item, Kind, max_name_length }
import ../model/mirror { Axis, add_mirror_image }
import ../model/moves { notice_of_moves }
import ../model/names { has_namesake, typed_name }
import ../model/prospects { new_item }
import ../model/wings { Wings }
import ./drag
import ./history
import ./notices
import ./saved
import ./selection
import ./wing_position

pub live design = drag.draft else saved.design

// Makes a change, and tells of any item that it moves. If it's refused, this says why and returns
// false.
pub fn change(make: fn(edit Design) fails Refusal) -> ignorable Bool {
  before = copy saved.design
  if not apply(make) { return false }
  if notice_of_moves(before, saved.design) is some(notice) {
    notices.promise_undo(:items_moved, before, notice)
  }

  true
}

fn apply(make: fn(edit Design) fails Refusal) -> ignorable Bool {
  drag.cancel()
  var next = copy saved.design
  make(edit next) catch refusal {
    notices.refuse(refusal)
    return false
  }

  history.commit(next)
}

pub fn change_item(id: u32, make: fn(edit Item)) {
  var changed = saved.design.item(id) else return
  make(edit changed)
  change(it => it.update(changed))
}

// Moves an item because the person asked, so there's no notice that it has moved.
pub fn place_item(id: u32, make: fn(edit Spot)) {
  var placed = saved.design.item(id) else return
  make(edit placed.spot)
  apply(it => it.update(placed))
}

pub fn change_body(make: fn(edit Body)) {
  var changed = copy saved.design.body
  make(edit changed)
  change(it => it.resize(changed))
}

pub fn change_wings(make: fn(edit Wings)) {
  var changed = copy saved.design.wings
  make(edit changed)
  change(it => it.set_wings(changed))
}

pub fn add_item(kind: Kind) {
  added = new_item(saved.design, kind)
  if change(it => it.add(added)) { selection.select(added.id) }
}

pub fn mirror_item(id: u32, axis: Axis) -> Bool {
  original = saved.design.item(id) else return false
  var added = id
  if not change(it => added = add_mirror_image(edit it, original, axis)) { return false }
  selection.select(added)
  true
}

pub fn rename(id: u32, typed: Str) {
  name = typed_name(typed)
    else return toasts.show("A name needs from 1 to {max_name_length} characters.", kind: :warning)
  if has_namesake(@design, id, name) { return notices.refuse(:name_taken) }
  change_item(id, it => it.name = name)
}

pub fn remove_selected() {
  id = selection.id else return
  change(it => it.remove(id))
}

// Puts a whole other design in place of this one.
pub fn open(other: Design) -> Bool {
  drag.cancel()
  if not history.commit(other) { return false }

  // The selected item and any run that was shown were the old design's.
  selection.select(none)
  wing_position.forget_run()
  true
}
