// The notice that items were moved to fit.
import json
import test_tabs { BrowserTab, css, open_tab, role }
import ../model/sample { sample_design }
import ./inspector { enter }

with test_tabs

fn notices(tab: BrowserTab) -> List<Text> {
  tab.texts(css(".toast")).map(it => it.replace(" OK ×", ""))
}

fn up_of(tab: BrowserTab, item: Str) -> Text {
  tab.focus(item)
  tab.value("Up")
}

test "a shorter body names the first three items that it moves, and one Undo puts them back" {
  set_time_limit(120s)
  tab = open_tab("/")
  tab.click(role(:button, "Body and wings"))
  enter(tab, "Along Z", "120")
  expect notices(tab)
    == ["Moved to fit: Star camera A, Star camera B, Radiator and 2 more. Undo puts them back."]
  tab.press("ctrl+z")
  expect tab.stored(:local, "satellite") == json.encode(sample_design()) and notices(tab) == []

  enter(tab, "Along Z", "1400")
  expect notices(tab) == []
  enter(tab, "Along Z", "900")
  expect notices(tab) == ["Moved to fit: Trim thruster and Launch beacon. Undo puts them back."]
  tab.click("Done")
  expect ["Trim thruster on +Y", "Launch beacon on −Y"].map(it => up_of(tab, it)) == ["400", "-395"]
}

test "a change of face that moves an item names it alone" {
  tab = open_tab("/")
  tab.focus("Trim thruster on +Y")
  tab.type(role(:field, "Face"), "+Z")
  expect tab.value("Up") == "450"
  expect notices(tab) == ["Moved to fit: Trim thruster. Undo puts it back."]
}
