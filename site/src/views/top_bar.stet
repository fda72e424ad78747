// The page's title, its verdict, and the buttons that act on the whole design.
import icons { Icon }
import ../model/names { shared_name }
import ../state/checks
import ../state/editor
import ../state/history
import ./file_menu { FileMenu, ReplaceQuestion }
import ./help { Help }
import ./setup { Setup }

pub view TopBar() {
  var is_setting_up = false
  var shows_help = false

  <header>
    <h1><Icon name={icons.satellite}/>"Satellite Faces and Clear Views"</h1>
    <Verdict/>
    <div class="tools">
      <button
        class="ghost icon"
        aria-label="Undo"
        data-tip="Undo"
        disabled={not history.can_undo}
        on.click={history.step_back()}
      >
        <Icon name={icons.undo_2}/>
      </button>
      <button
        class="ghost icon"
        aria-label="Redo"
        data-tip="Redo"
        disabled={not history.can_redo}
        on.click={history.step_forward()}
      >
        <Icon name={icons.redo_2}/>
      </button>
      <button class="ghost" on.click={@is_setting_up = true}>
        <Icon name={icons.ruler}/>"Body and wings"
      </button>
      <FileMenu/>
      <button
        class="ghost icon"
        aria-label="Help"
        data-tip="How it works"
        on.click={@shows_help = true}
      >
        <Icon name={icons.info}/>
      </button>
    </div>
  </header>
  <ReplaceQuestion/>
  if @shows_help { <Help on.close={@shows_help = false}/> }
  if @is_setting_up { <Setup on.close={@is_setting_up = false}/> }
}

view Verdict() {
  count = checks.conflicts.size

  <p class="verdict" class.bad={count > 0} role="status">
    if count > 0 { {count.with_noun("conflict", "conflicts")} } else { "No conflicts" }
  </p>

  // Without this, a cone that's off everywhere would pass for one that's clear.
  idle = editor.design.items.count(item => item.has_cone() and not item.ever_operates())

  if idle > 0 {
    <p class="badge warning">"{idle.with_noun("cone", "cones")} never checked"</p>
  }

  if shared_name(editor.design) is some(name) {
    <p class="badge warning">"Two parts are called “{name}”"</p>
  }
}
