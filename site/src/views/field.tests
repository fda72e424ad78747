import test_tabs { BrowserTab, css, open_tab, role }
import ./inspector { enter }
import ./moved { notice_between, saved_design, words_of }

with test_tabs

// Whether each of these entries changes nothing, and is answered with the field's range.
pub fn refuses_beyond(tab: BrowserTab, label: Str, least: Int, most: Int) -> Bool {
  before = tab.stored(:local, "satellite")
  for typed in ["{least - 1}", "{most + 1}", "{least}.5", "99999999999999999999", ""] {
    enter(tab, label, typed)
    if not said(tab).contains("{label} must be a whole number from {least} to {most}.") {
      return false
    }
  }

  tab.stored(:local, "satellite") == before
}

// The words of the toast that's showing, if there's one. It's then dismissed.
pub fn said(tab: BrowserTab) -> Text {
  words = tab.texts(css(".toast")).join("")
  if words != "" { tab.click(css(".toast button", text: "×")) }
  words
}

fn keeps_to(tab: BrowserTab, label: Str, least: Int, most: Int) {
  before = tab.value(label)
  expect refuses_beyond(tab, label, least, most) and tab.value(label) == before
  for end in [least, most] {
    was = saved_design(tab)
    enter(tab, label, "{end}")
    now = saved_design(tab)
    notice = if label is "Right" | "Up" { "" } else { notice_between(was, now) }
    expect words_of(said(tab)) == notice and now != was
  }
}

test "each number of an item takes both ends of its range, and gives the range beyond them" {
  set_time_limit(5m)
  tab = open_tab("/")
  tab.focus("Trim thruster on +Y")
  for (label, least, most) in [
    ("Tilt", 0, 90), ("Half-angle", 1, 85), ("Reach", 100, 20_000), ("Right", -2000, 2000),
    ("Up", -2000, 2000), ("Diameter", 10, 3000), ("Height", 10, 3000),
  ] {
    keeps_to(tab, label, least, most)
  }

  tab.focus("Star camera B on +X")
  keeps_to(tab, "Azimuth", 0, 359)
  tab.focus("Radiator on −X")
  for label in ["Width", "Length"] { keeps_to(tab, label, 10, 3000) }
}

test "so does each number of the body and the wings" {
  set_time_limit(5m)
  tab = open_tab("/")
  tab.click(role(:button, "Body and wings"))
  for label in ["Along X", "Along Y", "Along Z", "Panel width", "Panel length", "Boom length"] {
    keeps_to(tab, label, 100, 4000)
  }

  keeps_to(tab, "Panels", 1, 6)
  expect refuses_beyond(tab, "New angle", 0, 179)
  tab.click("Remove 0°")
  for end in ["0", "179"] {
    enter(tab, "New angle", end)
    expect tab.is_visible("Remove {end}°") and tab.value("New angle") == ""
  }
}
