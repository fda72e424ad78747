// The notice that items were moved to fit.
import json
import test_tabs { BrowserTab, css, open_tab, role, wait }
import ../helpers/plain_notice { notice_between }
import ../helpers/readings { notices_shown, said }
import ../helpers/steps { enter, open_setup }
import ../helpers/stored { has_stored, store_design, store_text, stored_design }
import ../model/body { Face }
import ../model/design { Design }
import ../model/sample { sample_design }

with test_tabs

fn up_of(tab: BrowserTab, item: Str) -> Text {
  tab.focus(item)
  tab.value("Up")
}

test "a shorter body names the first three items that it moves, and one Undo puts them back" {
  set_time_limit(120s)
  tab = open_tab("/")
  open_setup(tab)
  enter(tab, "Along Z", "120")
  expect notices_shown(tab)
    == ["Moved to fit: Star camera A, Star camera B, Radiator and 2 more. Undo puts them back."]
  tab.press("ctrl+z")
  expect has_stored(tab, sample_design()) and notices_shown(tab) == []

  enter(tab, "Along Z", "1400")
  expect notices_shown(tab) == []
  enter(tab, "Along Z", "900")
  expect notices_shown(tab)
    == ["Moved to fit: Trim thruster and Launch beacon. Undo puts them back."]
  tab.click("Done")
  expect notices_shown(tab).size == 1
  expect ["Trim thruster on +Y", "Launch beacon on −Y"].map(it => up_of(tab, it)) == ["400", "-395"]
}

test "a change of face that moves an item names it alone" {
  tab = open_tab("/")
  tab.focus("Trim thruster on +Y")
  tab.type(role(:field, "Face"), "+Z")
  expect tab.value("Up") == "450"
  expect notices_shown(tab) == ["Moved to fit: Trim thruster. Undo puts it back."]
  expect not covers_inspector(tab)
}

fn covers_inspector(tab: BrowserTab) -> Bool {
  tab.bounding_box(css(".toast")).overlaps(tab.bounding_box(css(".inspector")))
}

test "the toasts go back to their corner however the notice goes" {
  set_time_limit(120s)
  tab = open_tab("/")
  tab.focus("Trim thruster on +Y")
  tab.type(role(:field, "Face"), "+Z")
  match each(0..4) {
    0 => tab.click("OK")
    1 => _ = said(tab)
    2 => tab.click("Undo")
    else => wait(11s)
  }

  enter(tab, "Tilt", "91")
  expect covers_inspector(tab)
}

// Takes a step, checks what's said of it, and undoes it. Returns whether anything was said.
fn is_told(tab: BrowserTab, step: fn()) -> Bool {
  before = stored_design(tab)
  step()
  expected = notice_between(before, stored_design(tab))
  expect notices_shown(tab).join("") == expected
  tab.press("ctrl+z")
  expect stored_design(tab) == before and notices_shown(tab) == []
  expected != ""
}

test "every size and face says just which items it moves" {
  set_time_limit(5m)
  tab = open_tab("/")
  tab.focus("Radiator on −X")
  enter(tab, "Up", "350")
  for face in Face.all.filter(it => it != :minus_x) {
    expect is_told(tab, () => tab.type(role(:field, "Face"), face.label))
      == (face is :plus_z | :minus_z)
  }

  for (label, size, moves) in [
    ("Width", 3000, false), ("Length", 502, true), ("Height", 900, false),
  ] {
    expect is_told(tab, () => enter(tab, label, "{size}")) == moves
  }

  tab.focus("Launch beacon on −Y")
  expect is_told(tab, () => enter(tab, "Diameter", "800"))
  open_setup(tab)
  for label in ["Along X", "Along Y", "Along Z"] {
    for size in [100, 560, 700, 4000] {
      expect is_told(tab, () => enter(tab, label, "{size}")) == (size < 1000)
    }
  }
}

test "any edit that brings in an overhanging item says so, but for one that places it" {
  set_time_limit(5m)
  overhanging = json.encode(sample_design()).replace(`"right":-220`, `"right":-500`)
  tab = open_tab("/")
  store_text(tab, overhanging)
  for (label, text) in [("Height", "100"), ("Tilt", "1"), ("Name", "Mine")] {
    expect is_told(tab, () => enter(tab, label, text))
  }

  expect is_told(tab, () => tab.click("Folded"))
  for label in ["Right", "Up"] { enter(tab, label, "2000") }
  tab.press_in("Star camera A on +X", "left")
  tab.drag(css(".kind-radiator .shape"), css(".kind-instrument .shape"))
  expect tab.is_visible("Radiator on +Z") and notices_shown(tab) == []
}

test "the notice outlasts the next change, and goes when its own is undone or can't be" {
  set_time_limit(120s)
  tab = open_tab("/")
  open_setup(tab)
  for size in ["120", "1200"] { enter(tab, "Along Z", size) }
  for _ in 0..2 {
    expect notices_shown(tab).size == 1
    tab.press("ctrl+z")
  }

  expect stored_design(tab) == sample_design() and notices_shown(tab) == []
  enter(tab, "Along Z", "120")
  expect notices_shown(tab).size == 1
  store_design(tab, Design())
  expect notices_shown(tab) == []
}

test "a second notice takes the first one's place, and neither Undo nor Redo brings one back" {
  set_time_limit(120s)
  tab = open_tab("/")
  open_setup(tab)
  enter(tab, "Along Z", "900")
  enter(tab, "Along Y", "500")
  expect notices_shown(tab) == [
    "Moved to fit: Star camera A, Star camera B, Downlink dish and 1 more. Undo puts them back.",
  ]
  tab.press("ctrl+z")
  expect (tab.value("Along Y"), tab.value("Along Z")) == ("1000", "900")
    and notices_shown(tab) == []
  tab.press("ctrl+shift+z")
  expect tab.value("Along Y") == "500" and notices_shown(tab) == []
}
