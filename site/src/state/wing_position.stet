// The wing position that the drawings show.
import ../model/conflicts { Conflict }
import ../model/wings { Phase, Pose }
import ./checks
import ./editor

var chosen = Pose.deployed(90)
var is_showing_run = false

// An angle that was chosen may since have been removed. But a run's angle needn't be listed, and
// stays while the item is moved out of the wing's way.
pub live shown = if @is_showing_run or editor.design.poses().has(@chosen) {
  @chosen
} else {
  Pose.deployed(editor.design.angles[0])
}

// What's wrong with the wings there.
pub live conflicts = checks.conflicts.filter(conflict => conflict.covers(@shown))

pub fn show(wanted: Pose) {
  @chosen = wanted
  @is_showing_run = false
}

pub fn show_case(conflict: Conflict, phase: Phase) {
  @chosen = checks.pose_to_show(conflict, phase)
  @is_showing_run = phase is :turning(_)
}

pub fn forget_run() { @is_showing_run = false }
