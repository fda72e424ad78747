// Things that the tests read from the page.
import test_tabs { BrowserTab, css, role }
import ./designs { lines_of }

with test_tabs

pub const sheet_target = css("#net")
pub const table_rows = css("tbody tr")

pub fn verdict(tab: BrowserTab) -> Text { tab.texts(css(".verdict")).join("") }

pub fn shown_pose(tab: BrowserTab) -> Text { tab.texts(css(".legend .caption")).join("") }

// The selected item's Name, Face, Right and Up.
pub fn place_of(tab: BrowserTab) -> List<Text> {
  ["Name", "Face", "Right", "Up"].map(label => tab.value(role(:field, label)))
}

// Whether the selected item is ticked at each of the sample's wing positions.
pub fn ticks(tab: BrowserTab) -> List<Bool> {
  ["Folded", "Deployed 0°", "Deployed 45°", "Deployed 90°", "Deployed 135°"].map(
    label => tab.is_checked(role(:checkbox, label))
  )
}

pub fn keep_outs_of(tab: BrowserTab) -> List<Text> { tab.texts(css(".keep-outs button")) }

// The wing positions and runs in each of the conflict table's rows that starts with these words.
pub fn cases_of(tab: BrowserTab, start: Str) -> List<Text> {
  tab.texts(table_rows).filter_map(row => Text(try row.strip_prefix("{start} ")))
}

// The words of the toast that's showing, if there's one. It's then dismissed.
pub fn said(tab: BrowserTab) -> Text {
  words = tab.texts(css(".toast")).join("")
  if words != "" { tab.click(css(".toast button", text: "×")) }
  words
}

// A notice's words, without its buttons.
pub fn without_buttons(toast: Str) -> Text { toast.cut_text(" OK ").0 }

pub fn notices_shown(tab: BrowserTab) -> List<Text> {
  tab.texts(css(".toast")).map(it => without_buttons(it))
}

// Presses a button such as "Conflicts CSV", and gives the file's lines, with its header first.
pub fn downloaded(tab: BrowserTab, button: Str) -> List<Text> {
  tab.click(button)
  lines_of(tab.downloads().last()?.text() else panic("it was downloaded"))
}
