import ./views/model { Model }
import ./views/net { Net }
import ./views/pose_bar { PoseBar }

view Page() {
  <div class="app dark">
    <main>
      <PoseBar/>
      <section class="panel sheet" aria-label="Unfolded body"><Net/></section>
      <section class="panel model" aria-label="Assembled body"><Model/></section>
    </main>
  </div>
}
