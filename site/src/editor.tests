import json
import test_tabs { BrowserTab, css, open_tab }
import ./views/inspector { enter }

with test_tabs

// Saves a design as another tab would while this one was frozen, and returns its text.
fn save_unheard(tab: BrowserTab) -> Text {
  theirs = json.encode(sample_design()).replace("Telescope", "Their scope")
  tab.store(:local, "satellite", theirs, is_heard: false)
  theirs
}

test "a tab that missed another's save doesn't erase it" {
  tab = open_tab("/")
  _ = save_unheard(tab)
  enter(tab, "Tilt", "10")
  expect (tab.stored(:local, "satellite") else "").contains("Their scope")
}
