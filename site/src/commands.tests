import test_tabs { css, open_tab, role }
import ./helpers/readings { keep_outs_of, verdict }
import ./helpers/steps { enter, open_setup }
import ./helpers/stored { stored_text }

with test_tabs

test "Ctrl+Z in “Body and wings” takes back the latest change first" {
  tab = open_tab("/")
  open_setup(tab)
  enter(tab, "Panel width", "1000")
  tab.click("Remove 90°")
  tab.press("ctrl+z")
  expect tab.is_visible("Remove 90°") and tab.value("Panel width") == "1000"
  tab.press("ctrl+z")
  expect tab.value("Panel width") == "900"
  tab.click("Done")
  expect verdict(tab) == "3 conflicts" and tab.is_disabled("Undo")
}

test "the keys undo and redo from a field, but typing that isn't entered goes first" {
  tab = open_tab("/")
  enter(tab, "Half-angle", "10")
  expect verdict(tab) == "2 conflicts"
  tab.press("ctrl+z")
  expect (tab.value("Half-angle"), verdict(tab)) == ("35", "3 conflicts")
  tab.press("ctrl+shift+z")
  expect (tab.value("Half-angle"), verdict(tab)) == ("10", "2 conflicts")
  tab.type("Tilt", "5")
  tab.press("ctrl+z")
  expect (tab.value("Tilt"), tab.value("Half-angle")) == ("65", "10")
  tab.reload()
  expect (tab.value("Tilt"), tab.value("Half-angle")) == ("65", "10")
}

test "Ctrl+Z in one field takes back a tick, and not another field's entry" {
  tab = open_tab("/")
  enter(tab, "Right", "-100")
  tab.click("Folded")
  tab.click("Height")
  tab.press("ctrl+z")
  tab.click(css("h1"))
  expect not tab.is_checked(role(:checkbox, "Folded")) and tab.value("Right") == "-100"
  tab.reload()
  expect not tab.is_checked(role(:checkbox, "Folded")) and tab.value("Right") == "-100"
}

test "an entry that was refused is neither typing to take back nor a step to undo" {
  tab = open_tab("/")
  enter(tab, "Tilt", "10")
  enter(tab, "Height", "1")
  expect tab.has_text(css(".toast"), "Height must be a whole number from 10 to 3000.")
  expect tab.value("Height") == "240"
  tab.press("ctrl+z")
  expect tab.value("Tilt") == "65" and tab.is_disabled("Undo")
}

test "in every field, Ctrl+Z takes back its typing and then the latest change, and nothing else" {
  set_time_limit(5m)
  tab = open_tab("/")
  tab.focus("Trim thruster on +Y")
  enter(tab, "Tilt", "20")
  before = stored_text(tab)
  tab.click("Through the whole turn")
  after = stored_text(tab)
  if each(true, false) { open_setup(tab) }

  // Each field's label is found from the page, so that one that's added later is tried too.
  around = if tab.count(role(:dialog)) == 1 { "dialog" } else { ".inspector" }
  labels = tab.texts(css("{around} label:has(.input)")).map(label_in)
  expect labels.size >= 8
  for label in labels + if around == "dialog" { [] } else { ["Name"] } {
    shown = tab.value(label)
    tab.type(label, "7")
    tab.press("ctrl+z")
    expect (label, tab.value(label)) == (label, shown) and stored_text(tab) == after

    // Undoing the way would take the keep-outs' fields away, so those have a test of their own.
    if ["From", "To", "Guard"].has(label) { continue }
    tab.press("ctrl+z")
    expect (label, tab.value(label)) == (label, shown) and stored_text(tab) == before
    tab.type(label, "7")
    tab.press("ctrl+shift+z")
    expect (label, tab.value(label)) == (label, shown) and stored_text(tab) == after
  }
}

// A field's label, without its unit.
fn label_in(text: Str) -> Text { text.replace("mm", "").replace("°", "").trim() }

test "what's entered in a form is undone from its field, and what's taken back isn't sent" {
  set_time_limit(120s)
  tab = open_tab("/")
  tab.focus("Trim thruster on +Y")
  tab.click("Through the whole turn")
  enter(tab, "Guard", "10")
  expect keep_outs_of(tab) == ["41° to 139°"]
  tab.press("ctrl+z")
  expect keep_outs_of(tab).is_empty() and tab.value("Guard") == "10"
  tab.type("Guard", "2")
  for key in ["ctrl+z", "enter"] { tab.press(key) }
  expect keep_outs_of(tab) == ["41° to 139°"]

  tab.type("From", "3")
  enter(tab, "To", "4")
  tab.press("ctrl+z")
  expect keep_outs_of(tab) == ["41° to 139°"] and tab.value("To") == ""

  // A lone minus sign is typing too, though the browser says that the field is empty.
  for key in ["-", "ctrl+z"] { tab.press(key) }
  expect keep_outs_of(tab) == ["41° to 139°"]
  tab.press("ctrl+z")
  expect keep_outs_of(tab).is_empty()
}

test "a field follows each Undo, and takes an entry again that was taken back" {
  set_time_limit(120s)
  tab = open_tab("/")
  (label, first, typed) = each(("Half-angle", "35", "10"), ("Name", "Star camera A", "Mine"))
  for _ in 0..2 {
    enter(tab, label, typed)
    expect tab.is_enabled("Undo")
    tab.type(label, "7")
    tab.press("ctrl+z")
    expect tab.value(label) == typed
    tab.press("ctrl+z")
    expect tab.value(label) == first and tab.is_disabled("Undo")
  }

  tab.type(label, "7")
  tab.press("ctrl+shift+z")
  expect tab.value(label) == typed and tab.is_focused(label)
  tab.press("ctrl+z")

  // With nothing left to undo, the browser's own history stays out of it.
  tab.press("ctrl+z")
  tab.click(css("h1"))
  expect tab.value(label) == first and tab.is_disabled("Undo") and tab.is_enabled("Redo")
}

test "a field that's typed back to what it held, or a choice of face, follows Undo too" {
  set_time_limit(120s)
  tab = open_tab("/")
  tab.type(role(:field, "Face"), "−X")
  enter(tab, "Tilt", "10")
  for key in ["5", "backspace", "ctrl+z"] { tab.press(key) }
  expect tab.value("Tilt") == "65"
  tab.press_in(role(:field, "Face"), "ctrl+z")
  expect tab.value(role(:field, "Face")) == "plus_x" and tab.is_disabled("Undo")
}

test "the keys change nothing behind the help or the question, wherever the focus is" {
  set_time_limit(120s)
  tab = open_tab("/")
  for tilt in ["10", "20"] { enter(tab, "Tilt", tilt) }
  tab.click("Undo")
  before = stored_text(tab)
  enter(tab, "Height", "1")  // This is refused, with a toast.
  for label in each(["Help"].list(), ["File", "Start with an empty body"].list()) {
    tab.click(label)
  }

  for place in [css("dialog .primary"), css(".toast button")] {
    for key in ["ctrl+z", "ctrl+z", "ctrl+shift+z"] {
      tab.press_in(place, key)
      expect stored_text(tab) == before
        and (tab.value("Tilt"), tab.value("Height")) == ("10", "240")
    }
  }
}

test "Delete and Ctrl+Z are heard while nothing has the focus" {
  tab = open_tab("/")
  tab.press("delete")
  expect tab.count(css(".piece")) == 7
  tab.press("ctrl+z")
  expect tab.count(css(".piece")) == 8
}
