// The page's state: the design, what's selected in it, and the wing position that's shown.
import ./model/findings { find_all }
import ./model/sample { sample_design }
import ./model/wings { Pose }

pub var design = sample_design()
pub live findings = find_all(@design)

var selected_id: u32? = 1
var chosen_pose = Pose.deployed(90)

// What was chosen may since have been removed, so these two look it up afresh.
pub live selected = if @selected_id is some(id) { @design.item(id) } else { none }

pub live pose = if @design.poses().has(@chosen_pose) {
  @chosen_pose
} else {
  Pose.deployed(@design.angles[0])
}

pub live shown_findings = @findings.filter(finding => finding.arises_in(@pose))

pub fn select(id: u32?) { @selected_id = id }

pub fn show_pose(wanted: Pose) { @chosen_pose = wanted }
