import test_tabs { css, open_tab, role }
import ./inspector { enter, verdict }

with test_tabs

test "a saved file opens in another browser as the same design" {
  tab = open_tab("/")
  enter(tab, "Tilt", "10")
  tab.click("File")
  tab.click("Save to a file")

  other = open_tab("/", browser: "colleague")
  other.add_file("satellite.json", "application/json", tab.downloads()[0].body)
  other.click("File")
  other.click("Open a file…")
  other.type("Design file", "satellite.json")
  expect verdict(other) == "2 conflicts"
  expect other.stored(:local, "satellite") == tab.stored(:local, "satellite")
}

test "a file that isn't a design changes nothing" {
  tab = open_tab("/")
  tab.add_file("notes.json", "application/json", `{"items":[]}`.bytes)
  tab.type("Design file", "notes.json")
  expect tab.has_text(css(".toast"), "isn't a design") and tab.count(css(".piece")) == 8
}

test "a file's item is checked at an angle where it operates, though the file doesn't list it" {
  text = json.encode(sample_design()).replace("[0,45,90,135]", "[0,45,135]")
  tab = open_tab("/")
  tab.add_file("edited.json", "application/json", text.bytes)
  tab.type("Design file", "edited.json")
  expect tab.has_text(css(".toast"), "Opened the file") and verdict(tab) == "3 conflicts"
  tab.click("Show Trim thruster exhaust hits +Y wing, Deployed 90°")
  expect tab.is_checked(role(:checkbox, "Deployed 90°"))
}

test "starting afresh can be undone, and each empty table says so" {
  tab = open_tab("/")
  tab.click("File")
  tab.click("Start with an empty body")
  expect verdict(tab) == "No conflicts" and tab.count(css(".piece")) == 0
  tab.click("Every check")
  expect tab.is_visible("Nothing has a cone yet.")
  tab.click("Mounting coordinates")
  expect tab.is_visible("Nothing is mounted yet.")
  tab.click("Undo")
  expect tab.count(css(".piece")) == 8
}

test "the page goes on working when the browser's storage is damaged or full" {
  tab = open_tab("/")
  tab.store(:local, "satellite", "damaged")
  tab.reload()
  tab.set_storage_full(true)
  enter(tab, "Tilt", "10")
  expect verdict(tab) == "2 conflicts"
}

test "a saved design that can't be read isn't passed off as the sample" {
  tab = open_tab("/")
  tab.store(:local, "satellite", "damaged")
  tab.reload()
  expect tab.screen().contains("couldn't be read")
}

test "whatever was saved is either shown, or offered as a download just as it was" {
  mine = json.encode(sample_design()).replace("Telescope", "My scope")
  tab = open_tab("/")
  expect tab.count(css(".alert")) == 0
  for text in [
    mine, mine[..mine.size / 2], "null", mine.replace(`"tilt":65`, `"tilt":95`),
    mine.replace("radiator", "sun_sensor"), mine.replace("Radiator", "My scope"),
  ] {
    tab.store(:local, "satellite", text)
    tab.reload()
    if text == mine {
      expect tab.is_visible("My scope on +Z") and tab.count(css(".alert")) == 0
    } else {
      tab.click("Download it")
      expect tab.downloads().last()?.text() == text
    }
  }
}
