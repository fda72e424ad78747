// The notice that items were moved to fit.
import json
import test_tabs { BrowserTab, css, open_tab, role }
import ../model/body { Face }
import ../model/design { Design }
import ../model/sample { sample_design }
import ./inspector { enter }

with test_tabs

// A notice's words, without its buttons.
pub fn words_of(toast: Str) -> Text { toast.cut_text(" OK ").0 }

fn notices(tab: BrowserTab) -> List<Text> { tab.texts(css(".toast")).map(it => words_of(it)) }

fn up_of(tab: BrowserTab, item: Str) -> Text {
  tab.focus(item)
  tab.value("Up")
}

test "a shorter body names the first three items that it moves, and one Undo puts them back" {
  set_time_limit(120s)
  tab = open_tab("/")
  tab.click(role(:button, "Body and wings"))
  enter(tab, "Along Z", "120")
  expect notices(tab)
    == ["Moved to fit: Star camera A, Star camera B, Radiator and 2 more. Undo puts them back."]
  tab.press("ctrl+z")
  expect tab.stored(:local, "satellite") == json.encode(sample_design()) and notices(tab) == []

  enter(tab, "Along Z", "1400")
  expect notices(tab) == []
  enter(tab, "Along Z", "900")
  expect notices(tab) == ["Moved to fit: Trim thruster and Launch beacon. Undo puts them back."]
  tab.click("Done")
  expect notices(tab).size == 1
  expect ["Trim thruster on +Y", "Launch beacon on −Y"].map(it => up_of(tab, it)) == ["400", "-395"]
}

test "a change of face that moves an item names it alone" {
  tab = open_tab("/")
  tab.focus("Trim thruster on +Y")
  tab.type(role(:field, "Face"), "+Z")
  expect tab.value("Up") == "450"
  expect notices(tab) == ["Moved to fit: Trim thruster. Undo puts it back."]
  expect not tab.bounding_box(css(".toast")).overlaps(tab.bounding_box(css(".inspector")))
}

pub fn saved_design(tab: BrowserTab) -> Design {
  json.decode<Design>(tab.stored(:local, "satellite") else return sample_design())
}

// What has to be said between two designs that have the same items, or nothing if none has moved.
pub fn notice_between(before: Design, after: Design) -> Text {
  var names = List<Text>()
  for i, was in before.items {
    now = after.items[i]
    if now.spot.right != was.spot.right or now.spot.up != was.spot.up { names.push(now.name) }
  }

  list = match names {
    [] => return ""
    [a] => return "Moved to fit: {a}. Undo puts it back."
    [a, b] => "{a} and {b}"
    [a, b, c] => "{a}, {b} and {c}"
    [a, b, c, ..] => "{a}, {b}, {c} and {names.size - 3} more"
  }

  "Moved to fit: {list}. Undo puts them back."
}

// Takes a step, checks what's said of it, and undoes it. Returns whether anything was said.
fn is_told(tab: BrowserTab, step: fn()) -> Bool {
  before = saved_design(tab)
  step()
  expected = notice_between(before, saved_design(tab))
  expect notices(tab).join("") == expected
  tab.press("ctrl+z")
  expect saved_design(tab) == before and notices(tab) == []
  expected != ""
}

test "every size and face says just which items it moves" {
  set_time_limit(5m)
  tab = open_tab("/")
  tab.focus("Radiator on −X")
  enter(tab, "Up", "350")
  for face in Face.all.filter(it => it != :minus_x) {
    expect is_told(tab, () => tab.type(role(:field, "Face"), face.label))
      == (face is :plus_z | :minus_z)
  }

  for (label, size, moves) in [
    ("Width", 3000, false), ("Length", 502, true), ("Height", 900, false),
  ] {
    expect is_told(tab, () => enter(tab, label, "{size}")) == moves
  }

  tab.focus("Launch beacon on −Y")
  expect is_told(tab, () => enter(tab, "Diameter", "800"))
  tab.click(role(:button, "Body and wings"))
  for label in ["Along X", "Along Y", "Along Z"] {
    for size in [100, 560, 700, 4000] {
      expect is_told(tab, () => enter(tab, label, "{size}")) == (size < 1000)
    }
  }
}

test "any edit that brings in an overhanging item says so, but for one that places it" {
  set_time_limit(5m)
  overhanging = json.encode(sample_design()).replace(`"right":-220`, `"right":-500`)
  tab = open_tab("/")
  tab.store(:local, "satellite", overhanging)
  for (label, text) in [("Height", "100"), ("Tilt", "1"), ("Name", "Mine")] {
    expect is_told(tab, () => enter(tab, label, text))
  }

  expect is_told(tab, () => tab.click("Folded"))
  for label in ["Right", "Up"] { enter(tab, label, "2000") }
  tab.press_in("Star camera A on +X", "left")
  tab.drag(css(".kind-radiator .shape"), css(".kind-instrument .shape"))
  expect tab.is_visible("Radiator on +Z") and notices(tab) == []
}

test "the notice outlasts the next change, and goes when its own is undone or can't be" {
  set_time_limit(120s)
  tab = open_tab("/")
  tab.click(role(:button, "Body and wings"))
  for size in ["120", "1200"] { enter(tab, "Along Z", size) }
  for _ in 0..2 {
    expect notices(tab).size == 1
    tab.press("ctrl+z")
  }

  expect saved_design(tab) == sample_design() and notices(tab) == []
  enter(tab, "Along Z", "120")
  expect notices(tab).size == 1
  tab.store(:local, "satellite", json.encode(Design()))
  expect notices(tab) == []
}
