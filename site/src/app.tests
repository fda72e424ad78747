import test_tabs { css, open_tab, role }

with test_tabs

test "the page has its title" {
  expect open_tab("/").title() == "Satellite Faces and Clear Views"
}

test "the help opens, and keeps the Delete key from the design" {
  tab = open_tab("/")
  tab.click("Help")
  expect tab.has_text(role(:dialog), "stands 80 mm off")
  tab.press("delete")
  tab.press("escape")
  expect tab.count(role(:dialog)) == 0 and tab.count(css(".piece")) == 8
}

test "a cone that's off everywhere is pointed out" {
  tab = open_tab("/")
  expect tab.count(css(".badge")) == 0
  tab.focus("Launch beacon on −Y")
  tab.click("Folded")
  expect tab.texts(css(".badge")) == ["1 cone never checked"]
}
