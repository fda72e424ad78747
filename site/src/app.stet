import extra/zoomable { Zoomable }
import widgets/toasts
import widgets/tooltips
import ./commands { WithShortcuts }
import ./state/drag
import ./state/notices
import ./views/file_menu { UnreadableWarning }
import ./views/inspector { Inspector }
import ./views/model { Model }
import ./views/net { Net, NetKey }
import ./views/pose_bar { PoseBar }
import ./views/results { Results }
import ./views/shelf { Shelf }
import ./views/top_bar { TopBar }

view Page() {
  <WithShortcuts class="app dark">
    <TopBar/>
    <UnreadableWarning/>
    <main on.mount={drag.watch_for_pinches()}>
      <PoseBar/>
      <section class="panel sheet" aria-label="Unfolded body">
        <Shelf/>
        <Zoomable label="Unfolded faces" most={4.0}><Net/></Zoomable>
        <NetKey/>
      </section>
      <section class="panel model" aria-label="Assembled body"><Model/></section>
      <section class="panel inspector" aria-label="Selected item"><Inspector/></section>
      <section class="results" aria-label="Tables"><Results/></section>
    </main>
    <toasts.ToastList class.telling-of-moves={notices.is_telling_of_moves}/>
    <tooltips.Tooltips/>
  </WithShortcuts>
}
