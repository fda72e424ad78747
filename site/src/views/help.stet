import widgets/dialog
import widgets/shortcuts
import ../commands
import ../model/wings { standoff }

pub view Help(on.close) {
  <dialog.Dialog aria-label="How it works" on.close={on.close()}>
    <div class="stack">
      <h2>"Give every instrument a clear view"</h2>
      <p>
        <b>"Place. "</b>
        "The six faces are shown from outside. Drag an item to any of them, or nudge it with the "
        "arrow keys by 10 mm, and with Shift by 1 mm. Enter goes from an item to its fields, where "
        "Right and Up are from the center of its face."
      </p>
      <p>
        <b>"Aim. "</b>
        "The center of the dial is straight out of the face, and its rim is level with it. Green "
        "patches are tried at their middles, so go by the table near their edges."
      </p>
      <p>
        <b>"Check. "</b>
        "Each cone starts from the whole front of its item. A view has no end, and exhaust stops "
        "at its reach. It's tested against the other items, the wings and the body, in just the "
        "wing positions that are ticked. A folded wing stands {standoff.to_fixed(0)} mm off its face."
      </p>
      <shortcuts.Sheet commands={commands.all}/>
      <button class="primary" on.click={on.close()}>"Got it"</button>
    </div>
  </dialog.Dialog>
}
