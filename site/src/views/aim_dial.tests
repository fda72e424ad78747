import test_tabs { BrowserTab, css, open_tab, wait }
import ../helpers/readings { cases_of, verdict }
import ../helpers/steps { keep_out, open_turning }

with test_tabs

test "dragging on the dial aims the item, as one step" {
  tab = open_tab("/")
  tab.point_at(css("#dial"), 0.0, -50.0)
  tab.pointer_down()
  tab.point_at(css("#dial"), -12.0, 16.0)
  tab.pointer_up()
  tab.point_at(css("#dial"), 50.0, 0.0)
  expect (tab.value("Tilt"), tab.value("Azimuth"), verdict(tab)) == ("20", "217", "2 conflicts")
  tab.click("Undo")
  expect tab.value("Tilt") == "65" and tab.is_disabled("Undo")
}

fn is_green_toward(tab: BrowserTab, tilt: Int, azimuth: Int) -> Bool {
  wait(1s)
  green = tab.attribute(css("#dial .hint"), "d") else ""
  green.contains(dial.cell_round(item.Aim { tilt, azimuth }))
}

test "the dial is green away from the dish, and not toward it" {
  tab = open_tab("/")
  expect is_green_toward(tab, 15, 180) and not is_green_toward(tab, 65, 0)
}

test "the dial allows for the one degree that a keep-out leaves" {
  set_time_limit(120s)
  tab = open_turning("Trim thruster on +Y")
  keep_out(tab, 114, 112)
  expect cases_of(tab, "Trim thruster +Y exhaust hits +Y wing") == ["Turning 113° by 3.8°"]
  expect not is_green_toward(tab, 15, 0)
  tab.click("Undo")
  keep_out(tab, 131, 129)
  expect verdict(tab) == "2 conflicts" and is_green_toward(tab, 15, 0)
}

test "selecting another item in the middle of a drag abandons the drag" {
  tab = open_tab("/")
  tab.point_at(css("#dial"), 0.0, 10.0)
  tab.pointer_down()
  expect verdict(tab) == "2 conflicts"
  tab.focus("Radiator on −X")
  tab.pointer_up()
  expect verdict(tab) == "3 conflicts" and tab.value("Tilt") == "0"
}

test "the dial names the axes above, below, right and left of the item's face" {
  tab = open_tab("/")
  tab.focus("Telescope on +Z")
  expect tab.texts(css("#dial text")) == ["−X", "+X", "+Y", "−Y"]
}
