import test_tabs { BrowserTab, css, open_tab }
import ../helpers/plain_notice { notice_between }
import ../helpers/readings { said, without_buttons }
import ../helpers/steps { enter, open_setup, open_turning, refuses_beyond }
import ../helpers/stored { stored_design }

with test_tabs

fn keeps_to(tab: BrowserTab, label: Str, least: Int, most: Int) {
  before = tab.value(label)
  expect refuses_beyond(tab, label, least, most) and tab.value(label) == before
  for end in [least, most] {
    was = stored_design(tab)
    enter(tab, label, "{end}")
    now = stored_design(tab)
    notice = if label is "Right" | "Up" { "" } else { notice_between(was, now) }
    expect without_buttons(said(tab)) == notice and now != was
  }
}

test "each number of an item takes both ends of its range, and gives the range beyond them" {
  set_time_limit(5m)
  tab = open_tab("/")
  tab.focus("Trim thruster on +Y")
  for (label, least, most) in [
    ("Tilt", 0, 90), ("Half-angle", 1, 85), ("Reach", 100, 20_000), ("Right", -2000, 2000),
    ("Up", -2000, 2000), ("Diameter", 10, 3000), ("Height", 10, 3000),
  ] {
    keeps_to(tab, label, least, most)
  }

  tab.focus("Star camera B on +X")
  keeps_to(tab, "Azimuth", 0, 359)
  tab.focus("Radiator on −X")
  for label in ["Width", "Length"] { keeps_to(tab, label, 10, 3000) }
}

test "so does each number of the body and the wings" {
  set_time_limit(5m)
  tab = open_tab("/")
  open_setup(tab)
  for label in ["Along X", "Along Y", "Along Z", "Panel width", "Panel length", "Boom length"] {
    keeps_to(tab, label, 100, 4000)
  }

  keeps_to(tab, "Panels", 1, 6)
  expect refuses_beyond(tab, "New angle", 0, 179)
  tab.click("Remove 0°")
  for end in ["0", "179"] {
    enter(tab, "New angle", end)
    expect tab.is_visible("Remove {end}°") and tab.value("New angle") == ""
  }
}

test "each field that's typed in says what Ctrl+Z goes back to" {
  tab = open_turning("Trim thruster on +Y")
  open_setup(tab)
  typed_in = "input:not([type=checkbox], [type=radio], [type=file]), textarea"
  expect tab.count(css(typed_in)) == 20
  expect tab.count(css(":is({typed_in}):not([data-entered])")) == 0
}
