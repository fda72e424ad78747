import widgets/dialog
import widgets/shortcuts
import ../commands
import ../model/wings { standoff }

pub view Help(on.close) {
  <dialog.Dialog aria-label="How it works" on.close={on.close()}>
    <div class="stack">
      // With the focus on the button, a small screen would open at the end of the text.
      <h2 tabindex="-1" autofocus>"Give every instrument a clear view"</h2>
      <p>
        <b>"Place. "</b>
        "The six faces are shown from outside. Drag an item to any of them, or nudge it with the "
        "arrow keys by 10 mm, and with Shift by 1 mm. Enter goes from an item to its fields, where "
        "Right and Up are from the center of its face."
      </p>
      <p>
        <b>"Aim. "</b>
        "The center of the dial is straight out of the face, and its rim is level with it. Green "
        "patches are tried at their middles, so go by the table near their edges."
      </p>
      <p>
        <b>"Check. "</b>
        "Each cone starts from the whole front of its item. A view has no end, and exhaust stops "
        "at its reach. It's tested against the other items, the wings and the body, in just the "
        "wing positions where the item operates. A folded wing stands {standoff.to_fixed(0)} mm off its face. "
        "Only solids obstruct, so looking through exhaust is no conflict."
      </p>
      <p>
        <b>"Turn. "</b>
        "Each item is checked for collisions with each deployed wing at every whole degree from 0 "
        "to 179, listed or not, and touching doesn't count. Cones are checked only where their "
        "items operate. Fractions of a degree and the unfolding aren't checked."
      </p>
      <p>
        <b>"Operate. "</b>
        "An item operates “At the ticked angles”, or “Through the whole turn”, which is at every "
        "whole degree outside its keep-outs. Folded keeps its own tick. Switching sets the ticks or "
        "the keep-outs aside until you switch back. Green patches and a new item's place allow for "
        "every degree at which an item operates."
      </p>
      <p>
        <b>"Keep out. "</b>
        "A keep-out includes both From and To, and passes through 179° and 0° if From is greater. "
        "“Keep out of the wings” adds each degree at which a deployed wing would be in the cone, and "
        "the Guard on either side. At least one degree has to be left. Keep-outs stay put when "
        "anything is moved or aimed, and never hide a collision. The “Keep-outs” tab lists those in "
        "force."
      </p>
      <p>
        <b>"Mirror. "</b>
        "“Mirror X”, “Mirror Y” and “Mirror Z” add the selected item's mirror image, in which that "
        "body coordinate changes sign, even if it makes a conflict. X and Z turn each tick and "
        "keep-out at an angle of a into 180 − a, and 0° stays 0°. Y changes no angle. A tick that "
        "lands on an angle that isn't listed is still checked. The image doesn't follow the "
        "original afterward, and is refused if its foot would be the original's own."
      </p>
      <p>
        <b>"Read. "</b>
        "“Turning 51° to 129° by 6.1°” is a run of degrees at which the obstacle is in the cone, with "
        "its greatest depth. Press it to see its deepest degree. The “Turning” column of “Every "
        "check” says which cones have a run. The selected item's strip is a tall bar where it's "
        "blocked, hatched where it's off or kept out, and a thin line where it's clear."
      </p>
      <shortcuts.Sheet commands={commands.all}/>
      <button class="primary" on.click={on.close()}>"Got it"</button>
    </div>
  </dialog.Dialog>
}
