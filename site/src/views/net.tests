import test_tabs { css, open_tab }

with test_tabs

// The sample is drawn at 0.192 units to a millimeter, and the middle of its +X face is at (304,
// 325).
test "each item is drawn at its place, with a line the way that it leans" {
  tab = open_tab("/")
  expect tab.count(css(".face")) == 6 and tab.count(css(".piece")) == 8
  expect tab.attribute("Star camera A on +X", "transform") == "translate(261.8 267.4)"
  expect tab.attribute("Radiator on −X", "transform") == "translate(688 305.8)"
  expect tab.attribute(css("[aria-pressed=true] line.aim"), "y2") == "-32.5"
}

test "the items that are marked follow the wing position" {
  tab = open_tab("/")
  expect tab.texts(css(".piece.troubled")) == ["Star camera A", "Trim thruster"]
  tab.click("Folded, 1 conflict")
  expect tab.texts(css(".piece.troubled")) == ["Launch beacon"]
  expect tab.attribute(css(".trouble-link"), "x2") == "112"
}
