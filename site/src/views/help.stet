import widgets/dialog
import widgets/shortcuts
import ../commands
import ../model/wings { standoff }

pub view Help(on.close) {
  <dialog.Dialog aria-label="How it works" on.close={on.close()}>
    <div class="stack">
      // With the focus on the button, a small screen would open at the end of the text.
      <h2 tabindex="-1" autofocus>"Give every instrument a clear view"</h2>
      <p>
        <b>"Place. "</b>
        "The six faces are shown from outside. Drag an item to any of them, or nudge it with the "
        "arrow keys by 10 mm, and with Shift by 1 mm. Enter goes from an item to its fields, where "
        "Right and Up are from the center of its face."
      </p>
      <p>
        <b>"Aim. "</b>
        "The center of the dial is straight out of the face, and its rim is level with it. Green "
        "patches are tried at their middles, so go by the table near their edges."
      </p>
      <p>
        <b>"Check. "</b>
        "Each cone starts from the whole front of its item. A view has no end, and exhaust stops "
        "at its reach. It's tested against the other items, the wings and the body, in just the "
        "wing positions that are ticked. A folded wing stands {standoff.to_fixed(0)} mm off its face. "
        "Only solids obstruct, so looking through exhaust is no conflict."
      </p>
      <p>
        <b>"Turn. "</b>
        "Each item is checked for collisions with each deployed wing at every whole degree from 0 "
        "to 179, listed or not, and touching doesn't count. Cones are checked only where their "
        "items operate. Fractions of a degree and the unfolding aren't checked."
      </p>
      <shortcuts.Sheet commands={commands.all}/>
      <button class="primary" on.click={on.close()}>"Got it"</button>
    </div>
  </dialog.Dialog>
}
