// The page's title, its verdict, and the buttons that act on the whole design.
import icons { Icon }
import ../editor
import ./file_menu { FileMenu }
import ./setup { Setup }

pub view TopBar() {
  var is_setting_up = false

  count = editor.findings.size

  <header>
    <h1><Icon name={icons.satellite}/>"Satellite Faces and Clear Views"</h1>
    <p class="verdict" class.bad={count > 0} role="status">
      if count > 0 { {count.with_noun("conflict", "conflicts")} } else { "No conflicts" }
    </p>
    <div class="tools">
      <button
        class="ghost icon"
        aria-label="Undo"
        data-tip="Undo"
        disabled={not editor.can_undo}
        on.click={editor.step_back()}
      >
        <Icon name={icons.undo_2}/>
      </button>
      <button
        class="ghost icon"
        aria-label="Redo"
        data-tip="Redo"
        disabled={not editor.can_redo}
        on.click={editor.step_forward()}
      >
        <Icon name={icons.redo_2}/>
      </button>
      <button class="ghost" on.click={@is_setting_up = true}>
        <Icon name={icons.ruler}/>"Body and wings"
      </button>
      <FileMenu/>
    </div>
  </header>
  if @is_setting_up { <Setup on.close={@is_setting_up = false}/> }
}
