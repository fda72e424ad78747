import test_tabs { open_tab }

test "the page has its title" with test_tabs {
  expect open_tab("/").title() == "Satellite Faces and Clear Views"
}
