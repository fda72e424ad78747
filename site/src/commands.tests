import test_tabs { BrowserTab, css, open_tab, role }
import ./views/inspector { enter, verdict }

with test_tabs

const open_setup = role(:button, "Body and wings")

test "Ctrl+Z in “Body and wings” takes back the latest change first" {
  tab = open_tab("/")
  tab.click(open_setup)
  enter(tab, "Panel width", "1000")
  tab.click("Remove 90°")
  tab.press("ctrl+z")
  expect tab.is_visible("Remove 90°") and tab.value("Panel width") == "1000"
  tab.press("ctrl+z")
  expect tab.value("Panel width") == "900"
  tab.click("Done")
  expect verdict(tab) == "3 conflicts" and tab.is_disabled("Undo")
}

test "the keys undo and redo from a field, but typing that isn't entered goes first" {
  tab = open_tab("/")
  enter(tab, "Half-angle", "10")
  expect verdict(tab) == "2 conflicts"
  tab.press("ctrl+z")
  expect (tab.value("Half-angle"), verdict(tab)) == ("35", "3 conflicts")
  tab.press("ctrl+shift+z")
  expect (tab.value("Half-angle"), verdict(tab)) == ("10", "2 conflicts")
  tab.type("Tilt", "5")
  tab.press("ctrl+z")
  expect (tab.value("Tilt"), tab.value("Half-angle")) == ("65", "10")
  tab.reload()
  expect (tab.value("Tilt"), tab.value("Half-angle")) == ("65", "10")
}

test "Ctrl+Z in one field takes back a tick, and not another field's entry" {
  tab = open_tab("/")
  enter(tab, "Right", "-100")
  tab.click("Folded")
  tab.click("Height")
  tab.press("ctrl+z")
  tab.click(css("h1"))
  expect not tab.is_checked(role(:checkbox, "Folded")) and tab.value("Right") == "-100"
  tab.reload()
  expect not tab.is_checked(role(:checkbox, "Folded")) and tab.value("Right") == "-100"
}
