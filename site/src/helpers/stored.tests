// What the page keeps in the browser.
import json
import test_tabs { BrowserTab }
import ../model/design { Design }
import ../model/sample { sample_design }

with test_tabs

// People's designs are under this key, so the tests don't take it from the page's code.
const storage_key = "satellite"

// It's none until the first change.
pub fn stored_text(tab: BrowserTab) -> Text? { tab.stored(:local, storage_key) }

// The design that a reload would open.
pub fn stored_design(tab: BrowserTab) -> Design {
  json.decode<Design>(stored_text(tab) else return sample_design())
}

// Whether this design has been saved, to the letter.
pub fn has_stored(tab: BrowserTab, expected: Design) -> Bool {
  stored_text(tab) == json.encode(expected)
}

// Saves as another tab would. A tab that's frozen doesn't hear of it.
pub fn store_text(tab: BrowserTab, text: Str, is_heard: Bool = true) {
  tab.store(:local, storage_key, text, is_heard: is_heard)
}

pub fn store_design(tab: BrowserTab, theirs: Design) { store_text(tab, json.encode(theirs)) }
