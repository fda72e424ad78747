// Things that the tests do to the page.
import test_tabs { BrowserTab, open_tab, role }
import ../model/design { Design }
import ./readings { said }
import ./stored { store_design, stored_text }

with test_tabs

pub fn open_on(saved: Design) -> BrowserTab {
  tab = open_tab("/")
  store_design(tab, saved)
  tab
}

// The sample, with one of its items selected and operating through the whole turn.
pub fn open_turning(item: Str) -> BrowserTab {
  tab = open_tab("/")
  tab.focus(item)
  tab.click("Through the whole turn")
  tab
}

pub fn open_setup(tab: BrowserTab) { tab.click(role(:button, "Body and wings")) }

pub fn enter(tab: BrowserTab, label: Str, text: Str) {
  tab.type(label, text)
  tab.press("enter")
}

pub fn keep_out(tab: BrowserTab, from: Int, to: Int) {
  tab.type("From", "{from}")
  enter(tab, "To", "{to}")
}

pub fn list_angle(tab: BrowserTab, angle: Str) {
  open_setup(tab)
  enter(tab, "New angle", angle)
  tab.click("Done")
}

// Whether each of these entries changes nothing, and is answered with the field's range.
pub fn refuses_beyond(tab: BrowserTab, label: Str, least: Int, most: Int) -> Bool {
  before = stored_text(tab)
  for typed in ["{least - 1}", "{most + 1}", "{least}.5", "99999999999999999999", ""] {
    enter(tab, label, typed)
    if not said(tab).contains("{label} must be a whole number from {least} to {most}.") {
      return false
    }
  }

  stored_text(tab) == before
}
