import test_tabs { css, open_tab }
import ../helpers/readings { verdict }

test "adding the same kind twice gives two items, each with its own name and a clear place"
    with test_tabs {
  tab = open_tab("/")
  tab.click("Add Thruster")
  tab.click("Add Thruster")
  expect tab.texts(css(".piece")).filter(name => name.starts_with("Thruster"))
    == ["Thruster 1", "Thruster 2"]
  expect tab.value("Name") == "Thruster 2" and verdict(tab) == "3 conflicts"
  expect tab.texts(css(".inspector .outcome")) == List.filled(5, "Clear")
}
