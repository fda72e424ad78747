import test_tabs { role }
import ../helpers/readings { downloaded, table_rows }
import ../helpers/steps { keep_out, open_turning }

with test_tabs

test "the tab and its CSV have the keep-outs that are in force, by item and then by angle" {
  set_time_limit(120s)
  tab = open_turning("Trim thruster on +Y")
  tab.click(role(:tab, "Keep-outs"))
  tab.click("Keep out of the wings")
  expect downloaded(tab, "Keep-outs CSV") == ["item|from_deg|to_deg", "Trim thruster|46|134"]
  tab.click("At the ticked angles")
  expect tab.is_visible("No keep-out is in force.")
    and downloaded(tab, "Keep-outs CSV") == ["item|from_deg|to_deg"]
  tab.click("Through the whole turn")

  tab.focus("Star camera A on +X")
  tab.click("Through the whole turn")
  keep_out(tab, 170, 10)
  keep_out(tab, 67, 67)
  expect tab.texts(table_rows) == [
    "Star camera A +X 0 10",
    "Star camera A +X 67 67",
    "Star camera A +X 170 179",
    "Trim thruster +Y 46 134",
  ]
}
