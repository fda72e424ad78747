import test_tabs { BrowserTab, css, open_tab }

with test_tabs

test "the model shows just the cones that operate, and marks each hit" {
  tab = open_tab("/")
  expect (tab.count(css(".beam")), tab.count(css(".beam.blocked")), tab.count(css(".hit")))
    == (7, 2, 2)
  tab.click("Folded, 1 conflict")
  expect (tab.count(css(".beam")), tab.count(css(".beam.blocked")), tab.count(css(".hit")))
    == (3, 1, 1)
  expect tab.has_text(css(".legend"), "3 cones operating")
}

test "the model turns while it's dragged, and then stops" {
  tab = open_tab("/")
  rim = css(".beam.chosen .rim")
  first = tab.attribute(rim, "d")
  tab.point_at(css("#model"), 0.0, 0.0)
  tab.pointer_down()
  tab.point_at(css("#model"), 90.0, 20.0)
  tab.pointer_up()
  turned = tab.attribute(rim, "d")
  tab.point_at(css("#model"), -90.0, 20.0)
  expect turned != first and tab.attribute(rim, "d") == turned
}

// The telescope's middle is at (−260, 250, 760), which the first view draws near (53, −106).
test "clicking an item in the model selects it" {
  tab = open_tab("/")
  tab.point_at(css("#model"), 53.0, -106.0)
  tab.pointer_down()
  tab.pointer_up()
  expect tab.value("Name") == "Telescope"
}

// Whether the model has each of the scene's wing panels, as the camera sees them.
pub fn is_drawn(tab: BrowserTab, expected: Scene, seen_by: Camera) -> Bool {
  tiles = expected.tiles(seen_by.lens(drawn_radius / expected.radius()))
  panels = tiles.filter(tile => tile.cells != "")
  not panels.is_empty() and panels.all(tile => tab.count(css(".tile[d='{tile.outline}']")) == 1)
}
