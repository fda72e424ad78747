// Chooses the wing position that the drawings show, and counts the conflicts in each.
import icons { Icon }
import ../model/conflicts { count_in }
import ../state/checks
import ../state/editor
import ../state/wing_position

pub view PoseBar() {
  <div class="pose-bar" role="group" aria-label="Wing position">
    <span class="caption">"Wings"</span>
    for pose in editor.design.poses() key pose.label() {
      count = count_in(checks.conflicts, pose)
      <button
        class="pose"
        aria-label="{pose.label()}, {count.with_noun("conflict", "conflicts")}"
        aria-pressed={pose == wing_position.shown}
        on.click={wing_position.show(pose)}
      >
        {pose.label()}
        <span class="tally" class.bad={count > 0}>
          if count > 0 { "{count}" } else { <Icon name={icons.check}/> }
        </span>
      </button>
    }
  </div>
}
