import browser
import extra/zoomable { Zoomable }
import widgets/shortcuts
import widgets/toasts
import widgets/tooltips
import ./commands
import ./state/drag
import ./views/file_menu { UnreadableWarning }
import ./views/inspector { Inspector }
import ./views/model { Model }
import ./views/net { Net, NetKey }
import ./views/pose_bar { PoseBar }
import ./views/results { Results }
import ./views/shelf { Shelf }
import ./views/top_bar { TopBar }

view Page() {
  var listener = shortcuts.Listener()

  <div
    class="app dark"
    // These capture, since an item keeps its presses to itself, and a dialog its keys.
    on.mount={
      document.on_pointerdown(press => drag.note_press(press.is_primary), capture: true)
      document.on_keydown(press => commands.undo_by_key(press), capture: true)
    }
    on.keydown={if @listener.press(event, commands.available) is some(id) { commands.run(id) }}
  >
    <TopBar/>
    <UnreadableWarning/>
    <main>
      <PoseBar/>
      <section class="panel sheet" aria-label="Unfolded body">
        <Shelf/>
        <Zoomable label="Unfolded faces" most={4.0}><Net/></Zoomable>
        <NetKey/>
      </section>
      <section class="panel model" aria-label="Assembled body"><Model/></section>
      <section class="panel inspector" aria-label="Selected item"><Inspector/></section>
      <section class="results" aria-label="Tables"><Results/></section>
    </main>
    <toasts.ToastList/>
    <tooltips.Tooltips/>
  </div>
}
