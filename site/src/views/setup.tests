import test_tabs { css, open_tab, role }
import ../helpers/readings { shown_pose, verdict }
import ../helpers/steps { enter, open_setup }
import ../helpers/stored { stored_text }

with test_tabs

test "an angle that's added is checked, and can't be added twice" {
  tab = open_tab("/")
  open_setup(tab)
  enter(tab, "New angle", "80")
  enter(tab, "New angle", "80")
  expect tab.has_text(css(".toast"), "already checked")
  tab.click("Done")
  expect tab.count(css(".pose")) == 6 and tab.is_visible("Deployed 80°, 2 conflicts")
}

test "removing the angle that's shown shows another, and takes its conflict away" {
  tab = open_tab("/")
  open_setup(tab)
  tab.click("Remove 90°")
  tab.click("Done")
  expect shown_pose(tab) == "Deployed 0°" and verdict(tab) == "2 conflicts"
}

test "each size is saved as itself, and narrower wings miss the exhaust" {
  tab = open_tab("/")
  open_setup(tab)
  for (label, text) in [
    ("Along X", "1010"), ("Along Y", "1020"), ("Along Z", "1230"), ("Panels", "3"),
    ("Panel width", "400"), ("Panel length", "810"),
  ] {
    enter(tab, label, text)
  }

  tab.type("Boom length", "350")
  tab.click("Done")
  expect verdict(tab) == "2 conflicts"
  saved = stored_text(tab) else ""
  expect saved.contains(`{"x":1010,"y":1020,"z":1230}`)
  expect saved.contains(`{"panels":3,"panel_width":400,"panel_length":810,"boom":350}`)
}
