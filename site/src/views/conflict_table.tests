import test_tabs { BrowserTab, css, open_tab }
import ../drawing/camera { Camera }
import ../drawing/scene { Scene }
import ../helpers/designs { conflicts_of, design_of }
import ../helpers/items { mast }
import ../helpers/readings { downloaded, shown_pose, table_rows, verdict }
import ../helpers/steps { enter, open_on, open_setup }
import ../helpers/stored { has_stored }
import ../model/body { Spot }
import ../model/item { Item }
import ../model/sample { sample_design }
import ../model/wings { Pose }
import ./model { drawn_radius }

with test_tabs

test "a wing that strikes an item between the listed angles is a conflict" {
  tab = open_on(design_of([mast]))
  expect verdict(tab) == "1 conflict"
  expect tab.texts(table_rows) == ["Mast +Y collides with +Y wing Turning 65° to 70°"]
}

test "a run is a row of the CSV, and counts in no wing position" {
  tab = open_on(design_of([mast]))
  expect downloaded(tab, "Conflicts CSV")[1..] == ["Mast|collides with|+Y wing|Turning 65° to 70°|"]
  expect (tab.count(css(".tally")), tab.count(css(".tally.bad"))) == (5, 0)

  open_setup(tab)
  enter(tab, "New angle", "67")
  tab.click("Done")
  expect tab.texts(table_rows) == ["Mast +Y collides with +Y wing Deployed 67° Turning 65° to 70°"]
  expect verdict(tab) == "1 conflict" and tab.is_visible("Deployed 67°, 1 conflict")
}

test "runs come after the wing positions, and don't wrap" {
  tab = open_on(design_of([Item { ..mast, spot: Spot { face: :plus_y, right: 440 } }]))
  labels: List<Text> = ["Folded", "Deployed 0°", "Turning 0° to 2°", "Turning 178° to 179°"]
  expect tab.texts(css(".case")) == labels and verdict(tab) == "1 conflict"
  expect downloaded(tab, "Conflicts CSV")[1..]
    == labels.map(label => "Mast|collides with|+Y wing|{label}|")
  expect tab.texts(css(".tally.bad")) == ["1", "1"]
}

test "pressing a run shows its item and its first angle, and leaves the design alone" {
  tab = open_on(design_of([mast]))
  expect tab.count(css(".troubled")) == 0
  tab.click("Show Mast collides with +Y wing, Turning 65° to 70°")
  expect shown_pose(tab) == "Deployed 65°" and tab.value("Name") == "Mast"
  expect [".troubled", ".trouble-link", ".case.shown"].all(mark => tab.count(css(mark)) == 1)
  expect tab.count(css(".pose")) == 5 and tab.is_disabled("Undo")
  expect has_stored(tab, design_of([mast]))

  enter(tab, "Up", "440")
  expect (verdict(tab), shown_pose(tab)) == ("No conflicts", "Deployed 65°")
  tab.click("Deployed 45°, 0 conflicts")
  expect shown_pose(tab) == "Deployed 45°"
}

test "the runs follow the sizes of the body and the wings" {
  set_time_limit(120s)
  tab = open_on(design_of([mast]))
  open_setup(tab)
  for (label, size) in [("Boom length", "600"), ("Panel width", "800")] {
    before = tab.value(label)
    enter(tab, label, size)
    expect verdict(tab) == "No conflicts"
    enter(tab, label, before)
    expect verdict(tab) == "1 conflict"
  }

  // The mast comes in with its face, and would be clear of a wing that stayed where it was.
  enter(tab, "Along Y", "100")
  tab.click("Done")
  expect tab.texts(css(".case")) == ["Turning 65° to 70°"]
}

test "pressing a row's last wing position shows that one, and not its first" {
  tab = open_tab("/")
  tab.click("Show Star camera A view blocked by Downlink dish, Deployed 135°")
  expect shown_pose(tab) == "Deployed 135°"
}

// Whether the model has each of the scene's wing panels, as the camera sees them.
fn is_drawn(tab: BrowserTab, expected: Scene, seen_by: Camera) -> Bool {
  tiles = expected.tiles(seen_by.lens(drawn_radius / expected.radius()))
  panels = tiles.filter(tile => tile.cells != "")
  not panels.is_empty() and panels.all(tile => tab.count(css(".tile[d='{tile.outline}']")) == 1)
}

// The wing position that a button's words name. For a run, that's its first angle.
fn named_pose(words: Str) -> Pose {
  if words.starts_with("Folded") { return :folded }
  :deployed(words.words().list()[1].replace("°", "").to_int() else panic("it's an angle"))
}

test "every button in the table shows its own item, with the wings where it says" {
  set_time_limit(120s)
  var satellite = sample_design()
  satellite.add(Item { ..mast, id: 9, spot: Spot { face: :minus_y, right: 440 } })
  tab = open_on(satellite)
  var pressed = List<Text>()
  for conflict in conflicts_of(satellite) {
    for words in conflict.cases.map(case => case.phase.label()) {
      tab.click("Show {conflict.sentence()}, {words}")
      (source, pose) = (conflict.source, named_pose(words))
      expect (tab.value("Name"), shown_pose(tab)) == (source.name, pose.label())
      expect is_drawn(tab, Scene(satellite, pose, []), camera.facing(source.spot.face))
      pressed.push(words)
    }
  }

  expect pressed.size == tab.count(css(".case")) and pressed.has("Turning 178° to 179°")
}
