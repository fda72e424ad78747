import test_tabs { BrowserTab, css, open_tab, role }
import ../helpers/designs { design_of }
import ../helpers/items { mast }
import ../helpers/readings { said, shown_pose, verdict }
import ../helpers/steps { enter, open_on }
import ../helpers/stored { has_stored, store_design, store_text, stored_text }
import ../model/body { Body }
import ../model/item { Item }
import ../model/wings { Wings }

with test_tabs

test "a saved file opens in another browser as the same design" {
  tab = open_tab("/")
  enter(tab, "Tilt", "10")
  tab.click("File")
  tab.click("Save to a file")

  other = open_tab("/", browser: "colleague")
  other.add_file("satellite.json", "application/json", tab.downloads()[0].body)
  other.click("File")
  other.click("Open a file…")
  other.type("Design file", "satellite.json")
  expect verdict(other) == "2 conflicts"
  expect stored_text(other) == stored_text(tab)
}

test "a file that isn't a design changes nothing" {
  tab = open_tab("/")
  tab.add_file("notes.json", "application/json", `{"items":[]}`.bytes)
  tab.type("Design file", "notes.json")
  expect tab.has_text(css(".toast"), "isn't a design") and tab.count(css(".piece")) == 8
}

test "a file's item is checked at an angle where it operates, though the file doesn't list it" {
  text = json.encode(sample_design()).replace("[0,45,90,135]", "[0,45,135]")
  tab = open_tab("/")
  tab.add_file("edited.json", "application/json", text.bytes)
  tab.type("Design file", "edited.json")
  expect tab.has_text(css(".toast"), "Opened the file") and verdict(tab) == "3 conflicts"
  tab.click("Show Trim thruster exhaust hits +Y wing, Deployed 90°")
  expect tab.is_checked(role(:checkbox, "Deployed 90°"))
}

test "starting afresh can be undone, and each empty table says so" {
  tab = open_tab("/")
  tab.click("File")
  tab.click("Start with an empty body")
  expect verdict(tab) == "No conflicts" and tab.count(css(".piece")) == 0
  tab.click("Every check")
  expect tab.is_visible("Nothing has a cone yet.")
  tab.click("Mounting coordinates")
  expect tab.is_visible("Nothing is mounted yet.")
  tab.click("Undo")
  expect tab.count(css(".piece")) == 8
}

test "the page goes on working when the browser's storage is damaged or full" {
  tab = open_tab("/")
  store_text(tab, "damaged")
  tab.reload()
  tab.set_storage_full(true)
  enter(tab, "Tilt", "10")
  expect verdict(tab) == "2 conflicts"
}

test "a saved design that can't be read isn't passed off as the sample" {
  tab = open_tab("/")
  store_text(tab, "damaged")
  tab.reload()
  expect tab.screen().contains("couldn't be read")
}

test "whatever was saved is either shown, or offered as a download just as it was" {
  mine = json.encode(sample_design()).replace("Telescope", "My scope")
  tab = open_tab("/")
  expect tab.count(css(".alert")) == 0
  for text in [
    mine, mine[..mine.size / 2], "null", mine.replace(`"tilt":65`, `"tilt":95`),
    mine.replace("radiator", "sun_sensor"), mine.replace("Radiator", "My scope"),
  ] {
    store_text(tab, text)
    tab.reload()
    if text == mine {
      expect tab.is_visible("My scope on +Z") and tab.count(css(".alert")) == 0
    } else {
      tab.click("Download it")
      expect tab.downloads().last()?.text() == text
    }
  }
}

type Source = sample | empty | file

fn Source.design(self) -> Design {
  match self {
    :sample => sample_design()
    :empty => Design()
    :file => design_of([Item(1, "Theirs", :antenna)])
  }
}

fn choose(tab: BrowserTab, source: Source) {
  tab.add_file("theirs.json", "application/json", json.encode(Source.file.design()).bytes)
  tab.click("File")
  match source {
    :sample => tab.click("Start with the sample")
    :empty => tab.click("Start with an empty body")
    :file => {
      tab.click("Open a file…")
      tab.type("Design file", "theirs.json")
    }
  }
}

fn is_asking(tab: BrowserTab) -> Bool { tab.count(css("dialog")) == 1 }

fn saved_files(tab: BrowserTab) -> List<Text> { tab.downloads().map(file => file.text()) }

test "a design is kept after Cancel, and saved to a file before the sample replaces it" {
  tab = open_on(design_of([mast]))
  choose(tab, :sample)
  expect tab.texts(css("dialog button")) == ["Save to a file and replace", "Replace", "Cancel"]
  tab.click("Cancel")
  expect tab.is_visible("Mast on +Y") and tab.is_focused("File")
  tab.reload()
  tab.click("Show Mast collides with +Y wing, Turning 65° to 70°")

  choose(tab, :sample)
  tab.click("Save to a file and replace")
  expect saved_files(tab) == [json.encode(design_of([mast]))]
  expect verdict(tab) == "3 conflicts" and not tab.has_text(css("tbody"), "Turning")
  expect shown_pose(tab) == "Deployed 0°"

  choose(tab, :empty)
  expect not is_asking(tab) and has_stored(tab, Design())
}

test "each way of replacing a design waits for an answer, and does just what that says" {
  set_time_limit(5m)
  (source, mine) = (each(Source.all), design_of([mast]))
  tab = open_on(mine)
  for key in ["escape", "enter"] {
    choose(tab, source)
    expect is_asking(tab) and has_stored(tab, mine)
    tab.press(key)
    expect not is_asking(tab) and has_stored(tab, mine) and tab.is_disabled("Undo")
  }

  for (answer, files) in [("Replace", 0), ("Save to a file and replace", 1)] {
    choose(tab, source)
    tab.click(answer)
    expect not is_asking(tab) and has_stored(tab, source.design())
    expect saved_files(tab) == List.filled(files, json.encode(mine))
    tab.click("Undo")
    expect has_stored(tab, mine)
  }
}

test "a change to any one part of the sample or the empty body is asked about" {
  set_time_limit(5m)
  start = each(Source.sample, Source.empty).design()
  var changed = List.filled(4, start)
  changed[0].resize(Body { ..start.body, x: 1001 })
  changed[1].set_wings(Wings { ..start.wings, boom: 301 })
  changed[2].remove_angle(45)
  changed[3].add(Item { ..mast, id: 9 })
  tab = open_tab("/")
  for mine in changed {
    store_design(tab, mine)
    choose(tab, :file)
    tab.click("Cancel")
    expect has_stored(tab, mine)
  }
}

test "nothing is asked when there's nothing to lose" {
  set_time_limit(5m)
  tab = open_tab("/")
  for (present, source) in [
    (Source.sample, Source.file),
    (Source.sample, Source.empty),
    (Source.empty, Source.file),
    (Source.empty, Source.sample),
    (Source.file, Source.file),
  ] {
    store_design(tab, present.design())
    choose(tab, source)
    expect not is_asking(tab) and has_stored(tab, source.design())
  }

  tab.add_file("notes.json", "application/json", "notes".bytes)
  tab.type("Design file", "notes.json")
  expect tab.screen().contains("isn't a design") and not is_asking(tab)
  expect has_stored(tab, Source.file.design())
}

test "keys don't edit the design behind the question" {
  tab = open_tab("/")
  enter(tab, "Tilt", "10")
  before = stored_text(tab)
  choose(tab, :empty)
  for key in ["delete", "ctrl+z"] {
    tab.press(key)
    expect is_asking(tab) and stored_text(tab) == before
  }
}

test "what another tab saves while the question is open goes into the file, and can be undone to" {
  tab = open_on(design_of([mast]))
  other = open_tab("/")
  choose(tab, :empty)
  other.press_in("Mast on +Y", "down")
  newer = stored_text(other) else ""
  tab.click("Save to a file and replace")
  expect newer.contains(`"up":400`) and saved_files(tab) == [newer] and has_stored(tab, Design())
  tab.click("Undo")
  expect stored_text(tab) == newer
}

test "agreeing changes nothing if another tab has opened that very design meanwhile" {
  tab = open_on(design_of([mast]))
  choose(tab, :empty)
  store_design(tab, Design())
  tab.click("Replace")
  expect said(tab).contains("already open") and tab.is_disabled("Undo")
}

test "a saved design that can't be read is asked about too, and it's what goes into the file" {
  tab = open_tab("/")
  store_text(tab, "damaged")
  tab.reload()
  choose(tab, :empty)
  expect is_asking(tab) and stored_text(tab) == "damaged"
  tab.click("Save to a file and replace")
  expect saved_files(tab) == ["damaged"] and has_stored(tab, Design())
}

test "replacing a design that can't be read promises no Undo" {
  tab = open_tab("/")
  store_text(tab, "damaged")
  tab.reload()
  choose(tab, :empty)
  tab.click("Replace")
  expect tab.has_text(css(".toast"), "Opened an empty body.")
  expect not tab.has_text(css(".toast"), "Undo")
}

fn promises_undo(tab: BrowserTab) -> Bool {
  tab.texts(css(".toast")).any(it => it.contains("Undo"))
}

test "the page says that Undo brings a design back just while it would" {
  set_time_limit(5m)
  (source, mine) = (each(Source.all), design_of([mast]))
  tab = open_on(mine)
  choose(tab, source)
  tab.click("Replace")
  tab.click("Add Box")
  for _ in 0..2 {
    expect promises_undo(tab)
    tab.click("Undo")
  }

  expect has_stored(tab, mine) and not promises_undo(tab)

  choose(tab, source)
  expect tab.has_text(css("dialog"), "not after a reload or another tab's edit")
  tab.click("Replace")
  expect promises_undo(tab)
  store_design(tab, design_of([Item(1, "Another tab's", :box)]))
  expect tab.is_disabled("Undo") and not promises_undo(tab)
}

test "the sample is untouched after any tick is taken off and put back" {
  set_time_limit(120s)
  tab = open_tab("/")
  tab.focus("Radiator on −X")
  for pose in sample_design().poses().reversed() {
    for _ in 0..2 { tab.click(pose.label()) }
    choose(tab, :sample)
    expect not is_asking(tab) and said(tab).contains("already open")
  }

  choose(tab, :empty)
  expect not is_asking(tab) and has_stored(tab, Design())
}
