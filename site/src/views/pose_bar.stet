// Chooses the wing position that the drawings show, and counts the conflicts in each.
import icons { Icon }
import ../editor
import ../model/findings { count_in }

pub view PoseBar() {
  <div class="pose-bar" role="group" aria-label="Wing position">
    <span class="caption">"Wings"</span>
    for pose in editor.design.poses() key pose.label() {
      count = count_in(editor.findings, pose)
      <button
        class="pose"
        aria-label="{pose.label()}, {count.with_noun("conflict", "conflicts")}"
        aria-pressed={pose == editor.pose}
        on.click={editor.show_pose(pose)}
      >
        {pose.label()}
        <span class="tally" class.bad={count > 0}>
          if count > 0 { "{count}" } else { <Icon name={icons.check}/> }
        </span>
      </button>
    }
  </div>
}
