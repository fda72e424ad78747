import extra/zoomable { Zoomable }
import widgets/shortcuts { Command }
import widgets/toasts
import widgets/tooltips
import ./editor
import ./views/inspector { Inspector }
import ./views/model { Model }
import ./views/net { Net, NetKey }
import ./views/pose_bar { PoseBar }
import ./views/results { Results }
import ./views/shelf { Shelf }
import ./views/top_bar { TopBar }

type Shortcut = undo | redo | remove | cancel

const commands: List<Command<Shortcut>> = [
  Command { id: :undo, label: "Undo", keys: "mod+z" },
  Command { id: :redo, label: "Redo", keys: "mod+shift+z" },
  Command { id: :remove, label: "Remove the selected item", keys: "delete" },
  Command { id: :cancel, label: "Cancel a drag", keys: "escape" },
]

fn run(shortcut: Shortcut) {
  match shortcut {
    :undo => editor.step_back()
    :redo => editor.step_forward()
    :remove => editor.remove_selected()
    :cancel => editor.cancel_drag()
  }
}

view Page() {
  var listener = shortcuts.Listener()

  <div class="app dark" on.keydown={if @listener.press(event, commands) is some(id) { run(id) }}>
    <TopBar/>
    <main>
      <PoseBar/>
      <section class="panel sheet" aria-label="Unfolded body">
        <Shelf/>
        <Zoomable label="Unfolded faces" most={4.0}><Net/></Zoomable>
        <NetKey/>
      </section>
      <section class="panel model" aria-label="Assembled body"><Model/></section>
      <section class="panel inspector" aria-label="Selected item"><Inspector/></section>
      <section class="panel results" aria-label="Tables"><Results/></section>
    </main>
    <toasts.ToastList/>
    <tooltips.Tooltips/>
  </div>
}
