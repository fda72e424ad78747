import test_tabs { BrowserTab, css, open_tab, role }
import ../helpers/designs { design_of }
import ../helpers/items { jet }
import ../helpers/readings {
  cases_of, keep_outs_of, place_of, said, sheet_target, table_rows, ticks, verdict,
}
import ../helpers/steps { enter, keep_out, list_angle, open_on }
import ../helpers/stored { has_stored, stored_text }
import ../model/sample { sample_design }

with test_tabs

fn mirror_in_sample(item: Str, button: Str) -> BrowserTab {
  tab = open_tab("/")
  tab.focus(item)
  tab.click(button)
  tab
}

fn aim_of(tab: BrowserTab) -> List<Text> { ["Tilt", "Azimuth"].map(label => tab.value(label)) }

fn last_mounting(tab: BrowserTab) -> Text? {
  tab.click("Mounting coordinates")
  tab.texts(table_rows).last()
}

test "the trim thruster's image is one step, is saved, and doesn't follow it" {
  set_time_limit(120s)
  tab = mirror_in_sample("Trim thruster on +Y", "Mirror Y")
  expect place_of(tab) == ["Trim thruster mirror", "minus_y", "0", "520"]
    and aim_of(tab) == ["14", "0"]
  expect cases_of(tab, "Trim thruster mirror −Y exhaust hits −Y wing") == ["Deployed 90° by 6.1°"]
  expect verdict(tab) == "4 conflicts"
  tab.click("Undo")
  expect has_stored(tab, sample_design()) and tab.is_disabled("Undo")

  tab.click("Redo")
  tab.reload()
  tab.press_in("Trim thruster on +Y", "right")
  expect place_of(tab) == ["Trim thruster", "plus_y", "10", "520"]
  tab.focus("Trim thruster mirror on −Y")
  expect place_of(tab) == ["Trim thruster mirror", "minus_y", "0", "520"]
}

test "a star camera's image is off while folded, and goes where it blocks the radiator" {
  tab = mirror_in_sample("Star camera B on +X", "Mirror X")
  expect place_of(tab) == ["Star camera B mirror", "minus_x", "-220", "-250"]
    and aim_of(tab) == ["30", "210"]
  expect ticks(tab) == [false, true, true, true, true]
  expect cases_of(tab, "Radiator −X view blocked by Star camera B mirror −X") == [
    "Folded by 21.1° Deployed 0° by 21.1° Deployed 45° by 21.1° Deployed 90° by 21.1° Deployed 135° by 21.1°",
  ]
  expect verdict(tab) == "4 conflicts"
  expect last_mounting(tab)
    == "Star camera B mirror −X -500.0 220.0 -250.0 -0.8660 0.2500 -0.4330 25"
}

test "the dish's image is on the bottom, in the main engine's exhaust" {
  tab = mirror_in_sample("Downlink dish on +Z", "Mirror Z")
  expect place_of(tab) == ["Downlink dish mirror", "minus_z", "-190", "240"]
    and aim_of(tab) == ["40", "0"]
  expect cases_of(tab, "Main engine −Z exhaust hits Downlink dish mirror −Z")
    == ["Deployed 0° by 1.2° Deployed 45° by 1.2° Deployed 90° by 1.2° Deployed 135° by 1.2°"]
  expect last_mounting(tab)
    == "Downlink dish mirror −Z 240.0 -190.0 -600.0 0.6428 0.0000 -0.7660 10"
}

test "an image at its original's foot is refused, and leaves nothing to undo" {
  tab = mirror_in_sample("Main engine on −Z", each("Mirror X", "Mirror Y"))
  expect said(tab).contains("foot would be this item's own") and tab.is_disabled("Undo")
  expect tab.value("Name") == "Main engine" and tab.count(css(".piece")) == 8
}

test "a 41st item is refused, and Undo then takes back the last box" {
  set_time_limit(5m)
  tab = open_tab("/")
  for _ in 8..40 { tab.click("Add Box") }
  full = stored_text(tab)
  tab.focus("Main engine on −Z")
  tab.click("Mirror Z")
  expect said(tab).contains("40 items at most") and stored_text(tab) == full
  expect tab.value("Name") == "Main engine" and tab.has_text(sheet_target, "Box 32")
  tab.click("Undo")
  expect tab.count(css(".piece")) == 39 and not tab.has_text(sheet_target, "Box 32")
}

fn open_on_jet(from: Int, to: Int) -> BrowserTab {
  tab = open_on(design_of([jet]))
  keep_out(tab, from, to)
  tab
}

test "Mirror Z turns a keep-out round, and Mirror Y doesn't" {
  set_time_limit(120s)
  tab = open_on_jet(140, 150)
  tab.click("Mirror Z")
  expect place_of(tab) == ["Jet mirror", "plus_x", "400", "-250"] and aim_of(tab) == ["90", "90"]
  expect keep_outs_of(tab) == ["30° to 40°"]
  expect cases_of(tab, "Jet mirror +X exhaust hits +Y wing")
    == ["Turning 7° to 29° by 1.8° Turning 41° to 42° by 0.2°"]

  tab.click("Undo")
  tab.focus("Jet on +X")
  tab.click("Mirror Y")
  expect place_of(tab) == ["Jet mirror", "plus_x", "-400", "250"] and aim_of(tab) == ["90", "270"]
  expect keep_outs_of(tab) == ["140° to 150°"]
  expect cases_of(tab, "Jet mirror +X exhaust hits −Y wing")
    == ["Turning 138° to 139° by 0.2° Turning 151° to 173° by 1.8°"]
}

test "the image of a keep-out through 0° still has 0°, and is as clear as its original" {
  tab = open_on_jet(128, 3)
  tab.click("Mirror X")
  expect place_of(tab) == ["Jet mirror", "minus_x", "-400", "250"] and aim_of(tab) == ["90", "270"]
  expect keep_outs_of(tab) == ["0° to 52°", "177° to 179°"] and verdict(tab) == "No conflicts"
}

test "ticks are mirrored, and so are the keep-outs that are set aside" {
  set_time_limit(120s)
  tab = open_on_jet(140, 150)
  enter(tab, "Half-angle", "15")
  for label in ["At the ticked angles", "Deployed 0°", "Deployed 45°", "Deployed 90°"] {
    tab.click(label)
  }

  tab.click("Mirror X")
  expect ticks(tab) == [true, false, true, false, false]
  expect cases_of(tab, "Jet mirror −X exhaust hits +Y wing") == ["Deployed 45° by 9.5°"]
  tab.click("Through the whole turn")
  expect keep_outs_of(tab) == ["30° to 40°"]
}

test "a box's image is added even though the two collide" {
  tab = open_on(design_of([]))
  tab.click("Add Box")
  tab.type(role(:field, "Face"), "+Z")
  for (label, text) in [("Right", "50"), ("Up", "200")] { enter(tab, label, text) }
  tab.click("Mirror Y")
  expect place_of(tab) == ["Box 1 mirror", "plus_z", "-50", "200"]
  expect tab.texts(table_rows) == [
    "Box 1 +Z collides with Box 1 mirror +Z Folded Deployed 0° Deployed 45° Deployed 90° Deployed 135°",
  ]
}

test "a mirrored angle that isn't listed is shown and checked, even from ticks that were set aside" {
  set_time_limit(120s)
  tab = open_on(design_of([jet]))
  list_angle(tab, "30")
  tab.focus("Jet on +X")
  tab.click("Mirror X")
  expect not tab.is_visible("Deployed 150°")
  tab.click("At the ticked angles")
  expect tab.is_checked(role(:checkbox, "Deployed 150°"))
  expect not tab.is_checked(role(:checkbox, "Deployed 30°"))
  expect tab.texts(css(".inspector .outcome"))
    == ["Clear", "Clear", "Off", "Clear", "Clear", "Clear", "Clear"]
}

test "a mirrored angle that isn't listed comes last, and goes with its last tick" {
  set_time_limit(120s)
  tab = open_tab("/")
  list_angle(tab, "30")
  tab.focus("Trim thruster on +Y")
  tab.click("Mirror Z")
  positions = css(".pose")
  expect tab.count(positions) == 7 and tab.texts(positions)[6].starts_with("Deployed 150°")
  tab.click(role(:checkbox, "Deployed 150°"))
  expect tab.count(positions) == 6 and not tab.has_text(css(".pose-bar"), "150°")
}

test "the keyboard alone makes a set of four, and the focus stays on the button" {
  set_time_limit(120s)
  tab = open_on(design_of([jet]))
  tab.press_in("Jet on +X", "enter")
  for key in ["tab", "tab", "enter"] { tab.press(key) }
  expect tab.is_focused("Mirror X") and place_of(tab) == ["Jet mirror", "minus_x", "-400", "250"]
  for key in ["tab", "space", "shift+tab", "enter"] { tab.press(key) }
  expect tab.is_focused("Mirror X") and place_of(tab)[1..] == ["plus_x", "-400", "250"]
  expect tab.count(css(".piece")) == 4
  tab.press("ctrl+z")
  expect tab.count(css(".piece")) == 3
}

test "on a phone, a tap mirrors the item with the entry that was being typed" {
  set_time_limit(120s)
  tab = open_tab("/")
  tab.resize(360, 800)
  tab.type("Tilt", "20")
  tab.tap("Mirror Z")
  expect place_of(tab) == ["Star camera A mirror", "plus_x", "-220", "-300"]
  expect aim_of(tab) == ["20", "180"] and not tab.overflows_horizontally(css("html"))
}

test "two tabs that each mirror the same item keep both images" {
  set_time_limit(120s)
  tab = open_on(design_of([jet]))
  other = open_tab("/")
  tab.click("Mirror Y")
  other.click("Mirror Z")
  expect place_of(tab) == ["Jet mirror", "plus_x", "-400", "250"]
  expect place_of(other) == ["Jet mirror 2", "plus_x", "400", "-250"]
  for it in [tab, other] { expect it.count(css(".piece")) == 3 }
}

// Mirrors the item on the sheet that has this label, and returns its image's name.
fn image_name(tab: BrowserTab, item: Str, button: Str) -> Text {
  tab.focus(item)
  tab.click(button)
  tab.value("Name")
}

test "an image's name keeps the end that tells its original from another item" {
  set_time_limit(120s)
  tab = open_tab("/")
  enter(tab, "Name", "Cold gas nozzle 12")
  tab.focus("Star camera B on +X")
  enter(tab, "Name", "Cold gas nozzle 1")
  for (item, button, name) in [
    ("Cold gas nozzle 12 on +X", "Mirror X", "Cold gas nozz… 12 mirror"),
    ("Cold gas nozzle 1 on +X", "Mirror X", "Cold gas nozzle 1 mirror"),
    ("Cold gas nozzle 12 on +X", "Mirror Y", "Cold gas no… 12 mirror 2"),
    ("Trim thruster on +Y", "Mirror Y", "Trim thruster mirror"),
    ("Trim thruster mirror on −Y", "Mirror Z", "Trim thruster mirror 2"),
  ] {
    expect image_name(tab, item, button) == name
  }
}
