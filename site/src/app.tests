import test_tabs { css, open_tab, role }

with test_tabs

test "the page has its title" {
  expect open_tab("/").title() == "Satellite Faces and Clear Views"
}

test "the help opens, and keeps the Delete key from the design" {
  tab = open_tab("/")
  tab.click("Help")
  expect tab.has_text(role(:dialog), "stands 80 mm off")
  tab.press("delete")
  tab.press("escape")
  expect tab.count(role(:dialog)) == 0 and tab.count(css(".piece")) == 8
}

test "a cone that's off everywhere is pointed out" {
  tab = open_tab("/")
  expect tab.count(css(".badge")) == 0
  tab.focus("Launch beacon on −Y")
  tab.click("Folded")
  expect tab.texts(css(".badge")) == ["1 cone never checked"]
}

test "the page fits a phone and a tablet" {
  tab = open_tab("/")
  tab.resize(each(360, 800), 800)
  expect not tab.overflows_horizontally(css("html"))
}

test "nothing that's done at random breaks the page" {
  set_time_limit(120s)
  open_tab("/").run_random_steps(80)
}
