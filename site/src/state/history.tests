import json
import test_tabs { BrowserTab, open_tab }
import ../helpers/steps { enter }
import ../helpers/stored { stored_text }
import ../model/sample { sample_design }

with test_tabs

fn hold(tab: BrowserTab, keys: [Text], presses: Int) {
  last = keys[keys.size - 1]
  for key in keys { tab.key_down(key) }
  for _ in 1..presses { tab.key_repeat(last) }
  for key in keys { tab.key_up(key) }
}

test "a design that was replaced comes back after 1,000 more changes, and Redo has them all" {
  set_time_limit(20m)
  tab = open_tab("/")
  sample = json.encode(sample_design())
  enter(tab, "Name", "My camera")
  for label in ["File", "Start with the sample", "Replace"] { tab.click(label) }
  tab.focus("Main engine on −Z")
  hold(tab, ["shift", "right"], 350)
  expect tab.value("Right") == "350"
  hold(tab, ["shift", "left"], 650)
  expect tab.value("Right") == "-300"

  hold(tab, ["ctrl", "z"], 1000)
  expect stored_text(tab) == sample and tab.is_enabled("Undo")
  tab.click("Undo")
  expect tab.is_visible("My camera on +X")
  tab.click("Undo")
  expect stored_text(tab) == sample and tab.is_disabled("Undo")

  hold(tab, ["ctrl", "shift", "z"], 1002)
  expect tab.value("Right") == "-300" and tab.is_disabled("Redo")
}
