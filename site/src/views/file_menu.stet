// Saves the design to a file, or puts another in its place.
import browser
import icons { Icon }
import json
import widgets/dialog
import widgets/menus
import widgets/toasts
import ../model/design { Design }
import ../model/sample { sample_design }
import ../state/drag
import ../state/editor
import ../state/notices
import ../state/saved

// A design to put in place of the present one, and what to call it in a sentence.
data Replacement { design: Design, what: Text }

fn Replacement.is_open(self) -> Bool { @design.is_same_as(saved.design) }

// This waits for the person to agree.
var proposed: Replacement? = none

fn save_file() {
  Files.download(File([json.encode(editor.design)], "satellite.json"))
}

fn save_unreadable() {
  Files.download(File([saved.text() else return], "unreadable.json"))
}

// A menu's item can't be a file field, so it presses one that's out of sight.
action choose_file() {
  skip if running

  await document.element("input#design-file").click()
}

// What would be lost with the present design. While the sample stands in for a saved design that
// can't be read, it's that one.
type Stake = nothing | own_design | unreadable_design

fn at_stake() -> Stake {
  is_untouched = saved.design.is_same_as(sample_design()) or saved.design.is_same_as(Design())
  if not is_untouched { return :own_design }
  if saved.is_unreadable { :unreadable_design } else { :nothing }
}

// Asks first if there's something to lose.
fn propose(next: Replacement) {
  drag.cancel()  // A file may finish loading in the middle of one.
  if at_stake() == :nothing or next.is_open() { replace_with(next) } else { @proposed = next }
}

fn agree(saves_first: Bool) {
  next = @proposed.take() else return
  if saves_first {
    if at_stake() == :unreadable_design { save_unreadable() } else { save_file() }
  }

  replace_with(next)
}

fn replace_with(next: Replacement) {
  if next.is_open() { return toasts.show("That's the design that's already open.") }
  (before, stake) = (copy saved.design, at_stake())
  if not editor.open(next.design) { return }
  match stake {
    :unreadable_design => toasts.show("Opened {next.what}.")
    :nothing | :own_design => notices.promise_undo(
      :design_opened,
      before,
      "Opened {next.what}. Undo brings back the design that you had.",
    )
  }
}

pub view ReplaceQuestion() {
  next = @proposed else return

  <dialog.AlertDialog aria-label="Replace your design?" on.close={@proposed = none}>
    <div class="stack">
      <h2>"Replace your design?"</h2>
      <p>
        "This opens {next.what} in its place. "
        if at_stake() == :unreadable_design {
          "Your design couldn't be read, so Undo can't bring it back."
        } else {
          "Undo can bring yours back, but not after a reload or another tab's edit."
        }
      </p>
      <div class="row">
        <button class="primary" on.click={agree(true)}>"Save to a file and replace"</button>
        <button on.click={agree(false)}>"Replace"</button>
        // The focus starts here, so that a second Enter in the menu replaces nothing.
        <button autofocus on.click={@proposed = none}>"Cancel"</button>
      </div>
    </div>
  </dialog.AlertDialog>
}

pub view UnreadableWarning() {
  if saved.is_unreadable {
    <p class="alert warning row unreadable" role="alert">
      "The design saved in this browser couldn't be read, so this is the sample. Your next change "
      "will replace that design."
      <button class="small" on.click={save_unreadable()}>"Download it"</button>
    </p>
  }
}

pub view FileMenu() {
  var files_read = 0

  action open_file(file: File) {
    queue if running

    text = await Files.read_text(file)
    if text is some(contents) and json.try_decode<Design>(contents) is some(opened) {
      propose(Replacement { design: opened, what: "the file" })
    } else {
      toasts.show("That file isn't a design from this page, so nothing has changed.", kind: :error)
    }

    // A new key replaces the field, so that the same file can be chosen again.
    @files_read += 1
  }

  <menus.Menu class="ghost">
    view label() { <Icon name={icons.folder}/>"File" }
    <menus.MenuItem on.click={save_file()}>"Save to a file"</menus.MenuItem>
    <menus.MenuItem on.click={choose_file()}>"Open a file…"</menus.MenuItem>
    <menus.MenuItem on.click={propose(Replacement { design: Design(), what: "an empty body" })}>
      "Start with an empty body"
    </menus.MenuItem>
    <menus.MenuItem on.click={propose(Replacement { design: sample_design(), what: "the sample" })}>
      "Start with the sample"
    </menus.MenuItem>
  </menus.Menu>
  <input
    id="design-file"
    class="sr-only"
    type="file"
    accept=".json"
    tabindex="-1"
    aria-label="Design file"
    key={@files_read}
    on.change={for file in event.files { open_file(file) }}
  />
}
