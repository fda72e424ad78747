import json
import test_tabs { BrowserTab, css, open_tab }
import ../helpers/steps { enter }
import ../helpers/stored { store_text, stored_text }

with test_tabs

// Saves a design as another tab would while this one was frozen, and returns its text.
fn save_unheard(tab: BrowserTab) -> Text {
  theirs = json.encode(sample_design()).replace("Telescope", "Their scope")
  store_text(tab, theirs, is_heard: false)
  theirs
}

test "a tab that missed another's save doesn't erase it" {
  tab = open_tab("/")
  _ = save_unheard(tab)
  enter(tab, "Tilt", "10")
  expect (stored_text(tab) else "").contains("Their scope")
}

type Edit =
  | typing
  | nudging
  | dragging
  | adding
  | mirroring
  | removing
  | starting_afresh
  | undoing
  | redoing

test "no way of changing the design replaces one that this tab hasn't shown" {
  set_time_limit(5m)
  tab = open_tab("/")
  for tilt in ["10", "20"] { enter(tab, "Tilt", tilt) }
  tab.click("Undo")
  theirs = save_unheard(tab)
  match each(Edit.all) {
    :typing => enter(tab, "Name", "Mine")
    :nudging => tab.press_in("Radiator on −X", "up")
    :dragging => tab.drag(css(".kind-radiator .shape"), css(".kind-instrument .shape"))
    :adding => tab.click("Add Box")
    :mirroring => tab.click("Mirror Y")
    :removing => tab.click("Remove")
    :starting_afresh => for label in ["File", "Start with an empty body", "Replace"] {
      tab.click(label)
    }
    :undoing => tab.click("Undo")
    :redoing => tab.click("Redo")
  }

  expect stored_text(tab) == theirs and tab.is_visible("Their scope on +Z")
  expect tab.count(css(".toast")) == 1 and tab.has_text(css(".toast"), "Another tab")
  expect tab.is_disabled("Undo") and tab.is_disabled("Redo")

  // Now that it's up to date, it can go on.
  tab.press_in("Their scope on +Z", "down")
  expect tab.value("Up") == "250"
}

test "edits and Undo build on each other while nothing can be saved" {
  tab = open_tab("/")
  enter(tab, "Tilt", "10")
  tab.set_storage_full(true)
  for (label, text) in [("Name", "A much longer name"), ("Azimuth", "100"), ("Height", "1000")] {
    enter(tab, label, text)
  }

  tab.click("Undo")
  expect ["Name", "Azimuth", "Height"].map(it => tab.value(it))
    == ["A much longer name", "100", "240"]
}
