// Saves the design to a file, or puts another in its place.
import browser
import icons { Icon }
import json
import widgets/menus
import widgets/toasts
import ../editor
import ../model/design { Design }
import ../model/sample { sample_design }

fn save_file() {
  Files.download(File([json.encode(editor.design)], "satellite.json"))
}

// A menu's item can't be a file field, so it presses one that's out of sight.
action choose_file() {
  skip if running

  await document.element("input#design-file").click()
}

fn start_from(other: Design, what: Str) {
  if other == editor.design { return toasts.show("That's the design that's already open.") }
  if not editor.change(it => it = other) { return }
  editor.select(none)
  toasts.show("Opened {what}. Undo brings back the design that you had.")
}

pub view UnreadableWarning() {
  if editor.is_unreadable {
    <p class="alert warning row unreadable" role="alert">
      "The design saved in this browser couldn't be read, so this is the sample. Your next change "
      "will replace that design."
      <button
        class="small"
        on.click={Files.download(File([editor.saved_text() else return], "unreadable.json"))}
      >
        "Download it"
      </button>
    </p>
  }
}

pub view FileMenu() {
  var files_read = 0

  action open_file(file: File) {
    queue if running

    text = await Files.read_text(file)
    if text is some(contents) and json.try_decode<Design>(contents) is some(opened) {
      start_from(opened, "the file")
    } else {
      toasts.show("That file isn't a design from this page, so nothing has changed.", kind: :error)
    }

    // A new key replaces the field, so that the same file can be chosen again.
    @files_read += 1
  }

  <menus.Menu class="ghost">
    view label() { <Icon name={icons.folder}/>"File" }
    <menus.MenuItem on.click={save_file()}>"Save to a file"</menus.MenuItem>
    <menus.MenuItem on.click={choose_file()}>"Open a file…"</menus.MenuItem>
    <menus.MenuItem on.click={start_from(Design(), "an empty body")}>
      "Start with an empty body"
    </menus.MenuItem>
    <menus.MenuItem on.click={start_from(sample_design(), "the sample")}>
      "Start with the sample"
    </menus.MenuItem>
  </menus.Menu>
  <input
    id="design-file"
    class="sr-only"
    type="file"
    accept=".json"
    tabindex="-1"
    aria-label="Design file"
    key={@files_read}
    on.change={for file in event.files { open_file(file) }}
  />
}
