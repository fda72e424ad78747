import json
import test_tabs { BrowserTab, css, open_tab, wait }
import ../helpers/designs { design_of }
import ../helpers/items { mast }
import ../helpers/readings { sheet_target, verdict }
import ../helpers/steps { open_on }
import ../helpers/stored { stored_text }
import ../model/design { Design }
import ../model/item { Kind }

with test_tabs

// The sample is drawn at 0.192 units to a millimeter, and the middle of its +X face is at (304,
// 325).
test "each item is drawn at its place, with a line the way that it leans" {
  tab = open_tab("/")
  expect tab.count(css(".face")) == 6 and tab.count(css(".piece")) == 8
  expect tab.attribute("Star camera A on +X", "transform") == "translate(261.8 267.4)"
  expect tab.attribute("Radiator on −X", "transform") == "translate(688 305.8)"
  expect tab.attribute(css("[aria-pressed=true] line.aim"), "y2") == "-32.5"
}

test "the items that are marked follow the wing position" {
  tab = open_tab("/")
  expect tab.texts(css(".piece.troubled")) == ["Star camera A", "Trim thruster"]
  tab.click("Folded, 1 conflict")
  expect tab.texts(css(".piece.troubled")) == ["Launch beacon"]
  expect tab.attribute(css(".trouble-link"), "x2") == "112"
}

// Picks up the telescope a little off its center, and holds it over the left of the +X face.
fn hold_telescope(tab: BrowserTab) {
  tab.point_at(sheet_target, 362.0, 63.9)
  tab.pointer_down()
  tab.point_at(sheet_target, 275.6, 344.2)
}

test "an item that's dragged to another face stays there, and one Undo brings it back" {
  tab = open_tab("/")
  hold_telescope(tab)
  tab.pointer_up()
  expect tab.attribute("Telescope on +X", "transform") == "translate(265.6 344.2)"
  tab.click("Undo")
  expect tab.is_visible("Telescope on +Z") and tab.is_disabled("Undo")
  tab.press("ctrl+shift+z")
  tab.reload()
  expect tab.is_visible("Telescope on +X")
}

test "a drag that's interrupted leaves nothing behind" {
  tab = open_tab("/")
  hold_telescope(tab)
  expect tab.is_visible("Telescope on +X")
  tab.press(each("escape", "ctrl+z"))
  tab.point_at(sheet_target, 300.0, 300.0)
  tab.pointer_up()
  expect tab.is_visible("Telescope on +Z") and tab.is_disabled("Undo")
}

test "a touch that's canceled puts the item back" {
  tab = open_tab("/")
  tab.finger_down(sheet_target, 352.0, 64.0)
  tab.finger_move(sheet_target, 300.0, 330.0)
  expect tab.is_visible("Telescope on +X")
  tab.cancel_touch()
  expect tab.is_visible("Telescope on +Z")
}

test "an item that's dropped off the faces lands on the nearest" {
  tab = open_tab("/")
  hold_telescope(tab)
  tab.point_at(sheet_target, 900.0, 600.0)
  tab.pointer_up()
  expect tab.attribute("Telescope on −X", "transform") == "translate(759 415.2)"
}

test "the arrow keys move an item, and its conflict goes" {
  tab = open_tab("/")
  expect verdict(tab) == "3 conflicts"
  for _ in 0..6 { tab.press_in("Launch beacon on −Y", "down") }
  expect verdict(tab) == "2 conflicts" and tab.is_visible("Folded, 0 conflicts")
}

test "neither a drag nor Undo erases what another tab has done meanwhile" {
  (tab, other) = (open_tab("/"), open_tab("/"))
  tab.press_in("Radiator on −X", "up")
  hold_telescope(tab)
  other.press_in("Radiator on −X", "left")
  tab.pointer_up()
  expect tab.attribute("Radiator on −X", "transform") == "translate(686.1 303.9)"
  expect tab.is_disabled("Undo")
}

fn is_green(tab: BrowserTab, spot: body.Spot) -> Bool {
  cell = Sheet(body.Body { x: 1000, y: 1000, z: 1200 }).cell_round(spot)
  (tab.attribute(css("#net .hint"), "d") else "").contains(cell)
}

test "the green cells are those of the selected item, and stay while it's dragged" {
  tab = open_tab("/")
  free = body.Spot { face: :minus_z, right: 375, up: 375 }
  on_engine = body.Spot { face: :minus_z, right: 125, up: 125 }
  hold_telescope(tab)
  wait(1s)
  tab.point_at(sheet_target, 300.0, 300.0)
  expect is_green(tab, free) and not is_green(tab, on_engine)
  tab.pointer_up()
  tab.focus("Radiator on −X")
  wait(1s)
  expect not is_green(tab, free)
}

// The panel's corners turn 450 from the axis. The mast would come within 441 of it, or within 455.
test "a cell isn't green if the wing would strike the item there as it turns" {
  tab = open_on(design_of([mast]))
  tab.focus("Mast on +Y")
  wait(1s)
  expect [41, 125].map(right => is_green(tab, body.Spot { face: :plus_y, right, up: 450 }))
    == [false, true]
}

test "a small item can still be picked up from under a large one" {
  tab = open_tab("/")
  tab.point_at(sheet_target, 688.0, 306.0)
  tab.pointer_down()
  tab.point_at(sheet_target, 280.0, 270.0)
  tab.pointer_up()
  expect tab.is_visible("Show Star camera A collides with Radiator, Folded")
  tab.point_at(sheet_target, 262.0, 267.0)
  tab.pointer_down()
  expect tab.value("Name") == "Star camera A"
}

// Zooming in doubles the sheet about its middle, which leaves the second camera in sight.
test "an item follows the pointer while the sheet is zoomed in" {
  tab = open_tab("/")
  tab.click(css(".panel.sheet [aria-label='Zoom in']"))
  wait(1s)
  tab.point_at(sheet_target, 346.2, 373.0)
  tab.pointer_down()
  tab.point_at(sheet_target, 323.2, 344.2)
  tab.pointer_up()
  expect (tab.value("Name"), tab.value("Right"), tab.value("Up"))
    == ("Star camera B", "100", "-100")
}

test "an arrow key moves an item by 10 mm, and with Shift by 1 mm" {
  tab = open_tab("/")
  tab.press_in("Main engine on −Z", "right")
  tab.press("shift+up")
  expect (tab.value("Right"), tab.value("Up")) == ("10", "1")
}

test "the keyboard gets from an item to its own fields" {
  tab = open_tab("/")
  tab.press_in("Radiator on −X", "enter")
  for _ in 0..40 {
    if not tab.is_focused("Name") { tab.press("tab") }
  }

  expect tab.is_focused("Name") and tab.value("Name") == "Radiator"
}

test "an item of every kind can be changed from the keyboard, by Enter or by Space" {
  set_time_limit(120s)
  items = Kind.all.map(kind => Item(u32(Int(kind)), "Old {kind.label}", kind))
  tab = open_on(design_of(items))
  for key in ["enter", "space"] {
    for it in items {
      tab.press_in("{it.name} on +Z", key)
      for _ in 0..40 {
        if tab.is_focused("Height") { break }
        tab.press("tab")
      }

      tab.press("up")
    }
  }

  changed = json.decode<Design>(stored_text(tab) else "")
  expect changed.items.map(it => Int(it.height)) == items.map(it => it.height + 2)
}
