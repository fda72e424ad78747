// The page's state: the design, what's selected in it, and the wing position that's shown.
import storage
import extra/undo { History }
import widgets/toasts
import ./model/findings { Finding, find_all }
import ./model/design { Design, Refusal, max_angles, max_items }
import ./model/item { Item, Kind }
import ./model/mirror { Axis, add_mirror_image }
import ./model/moves { notice_of_moves }
import ./model/names { has_namesake, typed_name }
import ./model/prospects { new_item }
import ./model/sample { sample_design }
import ./model/scans { Scan, scans_of }
import ./model/sweep { Sweep }
import ./model/wings { Phase, Pose, Wings }
import ./model/body { Body }

const storage_key = "satellite"

// The design as it was after the last finished change.
live saved = storage.slot(storage_key, sample_design(), on.outside_change: forget_history())

// The design as a drag has it so far. It's neither saved nor a step to undo until the drag ends.
var draft: Design? = none
var is_pinching = false
var history = History<Design>.new(max_steps: Size.largest())

// The design that the latest notice said Undo would bring back.
var promised: Design? = none

pub live design = @draft else @saved.value
pub live is_unreadable = @saved.is_unreadable
pub live is_dragging = @draft is not none
pub live can_undo = @history.can_undo()
pub live can_redo = @history.can_redo()

// The sweep reads only the sizes, so that moving an item doesn't build it again.
live sizes = (@design.body, @design.wings)
live swept = Sweep(@sizes.0, @sizes.1)

// The last scans are kept, so that moving one item doesn't scan the others' cones again.
var last_scans: List<Scan> = []
live scans = scans_of(@design, @swept, @last_scans)

task keep_scans {
  restart on @scans

  @last_scans = @scans
}

pub live findings = find_all(@design, @swept, @scans)

var selected_id: u32? = 1
var chosen_pose = Pose.deployed(90)
var is_showing_run = false

// What was chosen may since have been removed, so these two look it up afresh.
pub live selected = if @selected_id is some(id) { @design.item(id) } else { none }

// A run's angle needn't be listed, and stays while the item is moved out of the wing's way.
pub live pose = if @is_showing_run or @design.poses().has(@chosen_pose) {
  @chosen_pose
} else {
  Pose.deployed(@design.angles[0])
}

pub live shown_findings = @findings.filter(finding => finding.covers(@pose))

pub fn saved_text() -> Text? { Storage.get(:local, storage_key) }

pub fn select(id: u32?) {
  // The dial goes with its item, so nothing would ever end a drag on it.
  if id != @selected_id { cancel_drag() }
  @selected_id = id
}

pub fn show_pose(wanted: Pose) {
  @chosen_pose = wanted
  @is_showing_run = false
}

pub fn show_case(finding: Finding, phase: Phase) {
  @chosen_pose = finding.pose_to_show(phase, @design, @swept, @scans)
  @is_showing_run = phase is :turning(_)
}

// Makes one change, as one step to undo. If it's refused, this says why and returns false. It
// tells of any item that moves, unless the person `is_placing` it.
pub fn change(make: fn(edit Design) fails Refusal, is_placing: Bool = false) -> ignorable Bool {
  cancel_drag()
  before = copy @saved.value
  var next = copy before
  make(edit next) catch refusal {
    toasts.show(explain(refusal), kind: :warning)
    return false
  }

  if not commit(next) { return false }
  if not is_placing and notice_of_moves(before, next) is some(notice) {
    promise_undo(before, notice, kind: :warning)
  }

  true
}

pub fn change_item(id: u32, make: fn(edit Item), is_placing: Bool = false) {
  var changed = @saved.value.item(id) else return
  make(edit changed)
  change(it => it.update(changed), is_placing: is_placing)
}

pub fn change_body(make: fn(edit Body)) {
  var changed = copy @saved.value.body
  make(edit changed)
  change(it => it.resize(changed))
}

pub fn change_wings(make: fn(edit Wings)) {
  var changed = copy @saved.value.wings
  make(edit changed)
  change(it => it.set_wings(changed))
}

// Puts a whole other design in place of this one, as one step to undo.
pub fn open(other: Design) -> Bool {
  if not change(it => it = other, is_placing: true) { return false }
  select(none)
  @is_showing_run = false  // A run that was shown was the old design's.
  true
}

pub fn add_item(kind: Kind) {
  added = new_item(@saved.value, kind)
  if change(it => it.add(added)) { select(added.id) }
}

pub fn mirror_item(id: u32, axis: Axis) -> Bool {
  original = @saved.value.item(id) else return false
  var added = id
  if not change(it => added = add_mirror_image(edit it, original, axis)) { return false }
  select(added)
  true
}

pub fn rename(id: u32, typed: Str) {
  name = typed_name(typed) else return toasts.show(
    "A name needs from 1 to {item.max_name_length} characters.",
    kind: :warning,
  )
  if has_namesake(@design, id, name) { return toasts.show(explain(:name_taken), kind: :warning) }
  change_item(id, it => it.name = name)
}

pub fn remove_selected() {
  id = @selected_id else return
  change(it => it.remove(id))
}

// Says that Undo will bring back this design, and stops saying so once it has, or no longer can.
pub action promise_undo(before: Design, notice: Text, kind: toasts.Kind = :info) {
  restart if running

  @promised = before

  // Only a toast with a button can be withdrawn.
  _ = await toasts.show_with_button(notice, "OK", kind: kind)
}

fn commit(next: Design) -> ignorable Bool {
  if next == @saved.value { return true }
  @history.record(@saved.value)
  save(next)
}

// A tab that was frozen may have missed another's save. It then takes that design, and not `next`.
fn save(next: Design) -> ignorable Bool {
  shown = copy @saved.value
  is_saved = @saved.change(newest => {
    if newest != shown { return false }
    newest = copy next
    true
  })

  if not is_saved {
    toasts.show("Another tab had changed the design. Here it is, so try again.", kind: :warning)
  }

  is_saved
}

fn explain(refusal: Refusal) -> Text {
  match refusal {
    :name_taken | :id_taken => "Another part already has that name."
    :too_many_items => "There's room for {max_items} items at most."
    :angle_taken => "That wing angle is already checked."
    :too_many_angles => "There's room for {max_angles} wing angles at most."
    :last_angle => "Keep at least one deployed angle."
    :already_kept_out => "There's nothing to add, since those degrees are already kept out."
    :all_kept_out => "That would keep out all 180 degrees, and leave none at which to operate."
    :no_wing_in_cone => "There's nothing to add, since no deployed wing comes into this cone."
    :same_foot => "The image's foot would be this item's own, since that coordinate is 0."
  }
}

// Hears of each pointer that comes down anywhere on the page. A second finger makes a pinch, which
// takes back the first one's drag, and starts none of its own.
pub fn note_press(is_first: Bool) {
  @is_pinching = not is_first
  if @is_pinching { cancel_drag() }
}

pub fn begin_drag() {
  if not @is_pinching { @draft = @design }
}

// This does nothing once the drag has been canceled, though the pointer may still be down.
pub fn drag_item(id: u32, make: fn(edit Item)) {
  var next = @draft else return
  var changed = next.item(id) else return
  make(edit changed)
  next.update(changed) catch _ { panic("a drag doesn't rename an item") }
  @draft = next
}

pub fn finish_drag() { commit(@draft.take() else return) }

pub fn cancel_drag() { @draft = none }

// In the middle of a drag, Undo takes back just the drag.
pub fn step_back() {
  if @is_dragging { return cancel_drag() }
  var restored = copy @saved.value
  if @history.undo(edit restored) { save(restored) }
  if restored == @promised { promise_undo.stop() }
}

pub fn step_forward() {
  cancel_drag()
  var restored = copy @saved.value
  if @history.redo(edit restored) { save(restored) }
}

// Once another tab has changed the design, finishing a drag or undoing would erase its work.
fn forget_history() {
  cancel_drag()
  @history.clear()
  promise_undo.stop()
}
