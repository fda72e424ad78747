import test_tabs { css, open_tab }
import ../helpers/readings { shown_pose, verdict }
import ../helpers/steps { enter, open_setup }
import ../helpers/stored { stored_design, stored_text }

with test_tabs

test "an angle that's added is checked, and can't be added twice" {
  tab = open_tab("/")
  open_setup(tab)
  enter(tab, "New angle", "80")
  enter(tab, "New angle", "80")
  expect tab.has_text(css(".toast"), "already checked")
  tab.click("Done")
  expect tab.count(css(".pose")) == 6 and tab.is_visible("Deployed 80°, 2 conflicts")
}

test "removing the angle that's shown shows another, and takes its conflict away" {
  tab = open_tab("/")
  open_setup(tab)
  tab.click("Remove 90°")
  tab.click("Done")
  expect shown_pose(tab) == "Deployed 0°" and verdict(tab) == "2 conflicts"
}

test "each size is saved as itself, and narrower wings miss the exhaust" {
  tab = open_tab("/")
  open_setup(tab)
  for (label, text) in [
    ("Along X", "1010"), ("Along Y", "1020"), ("Along Z", "1230"), ("Panels", "3"),
    ("Panel width", "400"), ("Panel length", "810"),
  ] {
    enter(tab, label, text)
  }

  tab.type("Boom length", "350")
  tab.click("Done")
  expect verdict(tab) == "2 conflicts"
  saved = stored_text(tab) else ""
  expect saved.contains(`{"x":1010,"y":1020,"z":1230}`)
  expect saved.contains(`{"panels":3,"panel_width":400,"panel_length":810,"boom":350}`)
}

test "a 13th angle is refused and stays in its field, where Ctrl+Z takes it back first" {
  set_time_limit(120s)
  tab = open_tab("/")
  open_setup(tab)
  for angle in 10..=80 by 10 { enter(tab, "New angle", "{angle}") }
  enter(tab, "New angle", "100")
  expect tab.has_text(css(".toast"), "There's room for 12 wing angles at most.")
  expect tab.value("New angle") == "100"
  tab.press("ctrl+z")
  expect tab.value("New angle") == "" and tab.count(css(".angles button")) == 12
  tab.press("ctrl+z")
  expect stored_design(tab).angles == [0, 10, 20, 30, 40, 45, 50, 60, 70, 90, 135]
}

test "an angle that's removed and added back isn't ticked for an item that had only that one" {
  set_time_limit(120s)
  tab = open_tab("/")
  tab.focus("Trim thruster on +Y")
  for angle in [0, 45, 135] { tab.click("Deployed {angle}°") }
  open_setup(tab)
  tab.click("Remove 90°")
  enter(tab, "New angle", "90")
  tab.click("Done")
  expect tab.texts(css(".inspector .outcome")) == ["Clear", "Off", "Off", "Off", "Off"]
  expect verdict(tab) == "2 conflicts" and tab.count(css(".badge, .toast")) == 0
  for _ in 0..2 { tab.click("Undo") }
  expect verdict(tab) == "3 conflicts"
}
