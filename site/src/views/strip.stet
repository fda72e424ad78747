// The whole turn of one cone, from 0° to 179°. Each status has its own shape, and is put in words.
import ../model/conflicts { Status, degrees_with }
import ../model/item { Item }
import ../state/checks

// The top and the height of a band.
table look(status: Status) -> (Int, Int) {
  :clear   => (10, 4)
  :blocked => (0, 24)
  :off     => (4, 16)
}

pub view Strip(item: Item) {
  // Each status keeps its line, so that an edit seldom moves the buttons below from under a press.
  live shown = [Status.blocked, Status.off, Status.clear].map(
    status => (status, degrees_with(checks.conflicts, item, status))
  )

  <figure class="strip" aria-label="The whole turn">
    <svg viewBox="0 0 180 24" preserveAspectRatio="none" aria-hidden="true">
      <pattern id="hatching" width="3" height="4" patternUnits="userSpaceOnUse">
        <path d="M0 4L3 0"/>
      </pattern>
      for (status, runs) in @shown key status {
        for run in runs key run.first {
          <Band status={status} from={run.first} width={run.last - run.first + 1}/>
        }
      }
    </svg>
    <div class="scale" aria-hidden="true">
      for mark in [0, 45, 90, 135, 179] { <span>"{mark}°"</span> }
    </div>
    <figcaption>
      for (status, runs) in @shown key status {
        <svg viewBox="0 0 10 24" preserveAspectRatio="none" aria-hidden="true">
          <Band status={status} from={0} width={10}/>
        </svg>
        <p>
          <b>
            match status {
              :clear => "Clear "
              :blocked => "Blocked "
              :off => if item.way == :whole_turn { "Kept out " } else { "Off " }
            }
          </b>
          if runs.is_empty() { "nowhere" } else { {runs.map(run => run.label()).join(", ")} }
        </p>
      }
    </figcaption>
  </figure>
}

view Band(status: Status, from: Int, width: Int) {
  (top, height) = look(status)

  <rect
    class={status.name}
    x={from}
    y={top}
    width={width}
    height={height}
    fill={if status == :off { "url(#hatching)" } else { "currentColor" }}
  />
}
