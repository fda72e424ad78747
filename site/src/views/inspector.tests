import json
import test_tabs { css, open_tab, role }
import ../helpers/readings { sheet_target, table_rows, verdict }
import ../helpers/steps { enter }
import ../helpers/stored { store_text }
import ../model/sample { sample_design }

with test_tabs

test "each field of the selected item reaches its mounting row" {
  tab = open_tab("/")
  tab.click("Mounting coordinates")
  tab.type(role(:field, "Face"), "+Y")
  for (label, text) in [
    ("Name", " Tracker "), ("Right", "120"), ("Up", "-2000"), ("Tilt", "30"), ("Azimuth", "270"),
    ("Half-angle", "12"),
  ] {
    enter(tab, label, text)
  }

  expect tab.texts(table_rows)[0] == "Tracker +Y -120.0 500.0 -530.0 0.5000 0.8660 0.0000 12"
}

test "a conflict goes when its item is switched off there, and comes back with it" {
  tab = open_tab("/")
  tab.focus("Trim thruster on +Y")
  tab.click("Deployed 90°")
  expect tab.texts(css(".inspector .outcome")) == ["Clear", "Clear", "Clear", "Off", "Clear"]
  expect verdict(tab) == "2 conflicts"
  tab.click("Deployed 90°")
  expect tab.texts(css(".inspector .outcome"))[3] == "Blocked" and verdict(tab) == "3 conflicts"
}

test "the sample can be made clear by a size, a reach and a half-angle" {
  tab = open_tab("/")
  tab.focus("Downlink dish on +Z")
  enter(tab, "Height", "260")
  tab.focus("Trim thruster on +Y")
  enter(tab, "Reach", "200")
  tab.focus("Launch beacon on −Y")
  enter(tab, "Half-angle", "23")
  expect verdict(tab) == "1 conflict"
  enter(tab, "Diameter", "100")
  expect verdict(tab) == "No conflicts" and tab.has_text(css(".results"), "Nothing obstructs")
}

test "an entry that's out of range, or a name that's blank or taken, changes nothing" {
  tab = open_tab("/")
  (label, text) = each(
    ("Tilt", "91"),
    ("Tilt", ""),
    ("Height", "12.5"),
    ("Name", "  "),
    ("Name", "Downlink  dish"),
  )
  enter(tab, label, text)
  expect tab.is_disabled("Undo") and tab.value("Name") == "Star camera A"
}

test "a name that's pasted with a no-break space is still taken" {
  tab = open_tab("/")
  enter(tab, "Name", "Downlink\u{a0}dish")
  expect tab.value("Name") == "Star camera A"
}

// Each reads like the name of a part of the sample, once its radiator is called "Café".
const disguises: List<Text> = [
  "Downlink dish ", "Downlink\u{2009} dish", "Down\u{ad}link dish", "\u{200e}Telescope",
  "Body\u{200b}", "+Y\u{a0}wing", "-Y wing", "Cafe\u{301}",
]

test "a name that reads like another part's is refused if it's typed, and pointed out in a file" {
  set_time_limit(120s)
  tab = open_tab("/")
  text = json.encode(sample_design()).replace("Radiator", "Caf\u{e9}")
  for i, name in disguises {
    store_text(tab, text)
    tab.focus("Star camera A on +X")
    enter(tab, "Name", name)
    expect tab.value("Name") == "Star camera A" and tab.count(css(".badge")) == 0

    tab.add_file("{i}.json", "application/json", text.replace("Star camera A", name).bytes)
    tab.type("Design file", "{i}.json")
    tab.click("Replace")
    expect tab.texts(css(".badge")).any(it => it.starts_with("Two parts are called"))
  }
}

test "a half-typed entry goes to its own item when another is pressed" {
  tab = open_tab("/")
  tab.type("Tilt", "20")
  tab.click(css(".kind-radiator .shape"))
  expect (tab.value("Name"), tab.value("Tilt"), verdict(tab)) == ("Radiator", "0", "2 conflicts")
}

test "an entry is kept when a finger goes on to another item" {
  tab = open_tab("/")
  tab.type("Tilt", "20")
  tab.tap(css(".kind-radiator .shape"))
  expect (tab.value("Name"), tab.value("Tilt"), verdict(tab)) == ("Radiator", "0", "2 conflicts")
}

type Leaving = dragging | in_model | by_name | by_conflict | adding

test "an entry is saved whichever way a finger selects another item" {
  set_time_limit(5m)
  tab = open_tab("/")
  for way in Leaving.all {
    tab.focus("Star camera A on +X")
    typed = "{241 + Int(way)}"
    tab.type("Height", typed)
    match way {
      :dragging => {
        tab.finger_down(sheet_target, 688.0, 306.0)
        tab.finger_move(sheet_target, 688.0, 344.4)
        tab.finger_up()
        expect tab.value("Up") == "-100"
      }
      :in_model => {
        tab.finger_down(css("#model"), 53.0, -106.0)
        tab.finger_up()
      }
      :by_name => tab.tap("Trim thruster +Y")
      :by_conflict => tab.tap("Show Launch beacon view blocked by −Y wing, Folded")
      :adding => tab.tap("Add Box")
    }

    expect tab.value("Name") != "Star camera A"
    tab.reload()
    expect (way, tab.value("Height")) == (way, typed)
  }
}

test "removing an obstacle clears the view, and Undo puts it back" {
  tab = open_tab("/")
  tab.focus("Downlink dish on +Z")
  if each(true, false) { tab.click("Remove") } else { tab.press("delete") }
  tab.press("delete")
  expect tab.count(css(".piece")) == 7 and verdict(tab) == "2 conflicts"
  tab.press("ctrl+z")
  expect verdict(tab) == "3 conflicts"
}

test "a width and a length are drawn across and up the sheet" {
  tab = open_tab("/")
  tab.focus("Radiator on −X")
  enter(tab, "Width", "250")
  enter(tab, "Length", "1000")
  shape = css(".kind-radiator .shape")
  expect tab.attribute(shape, "width") == "48" and tab.attribute(shape, "height") == "192"
}
