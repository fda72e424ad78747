// What's wrong with the design that's shown, and the work that's kept to find that out quickly.
import ../model/conflicts { Conflict, find_conflicts }
import ../model/scans { Scan }
import ../model/survey { Survey }
import ../model/sweep { Sweep }
import ../model/wings { Phase, Pose }
import ./editor

// The sweep reads only the sizes, so that moving an item doesn't build it again.
live sizes = (editor.design.body, editor.design.wings)
live swept = Sweep(@sizes.0, @sizes.1)

// The last scans are kept, so that moving one item doesn't scan the others' cones again.
var last_scans: List<Scan> = []
live scans = Survey(editor.design, @swept, @last_scans).scans()

task keep_scans {
  restart on @scans

  @last_scans = @scans
}

pub live conflicts = find_conflicts(Survey(editor.design, @swept, @scans))

pub fn pose_to_show(conflict: Conflict, phase: Phase) -> Pose {
  conflict.pose_to_show(phase, Survey(editor.design, @swept, @scans))
}
