import test_tabs { BrowserTab, css, open_tab, role }
import ../helpers/designs { design_of }
import ../helpers/items { jet }
import ../helpers/readings {
  cases_of, downloaded, keep_outs_of, said, shown_pose, table_rows, ticks, verdict,
}
import ../helpers/steps { enter, keep_out, list_angle, open_on, open_turning, refuses_beyond }
import ../helpers/stored { stored_text }
import ../model/body { Spot }
import ../model/item { Aim }

with test_tabs

fn guard_by(tab: BrowserTab, degrees: Int) {
  tab.type("Guard", "{degrees}")
  tab.click("Keep out of the wings")
}

const trim_row = "Trim thruster +Y exhaust hits +Y wing"
const camera_row = "Star camera A +X view blocked by Downlink dish +Z"

fn tallies(tab: BrowserTab) -> List<Text> { tab.texts(css(".tally")) }

test "through the whole turn, the trim thruster has a run, which shows its deepest degree" {
  tab = open_turning("Trim thruster on +Y")
  expect cases_of(tab, trim_row) == ["Deployed 90° by 6.1° Turning 51° to 129° by 6.1°"]
  expect downloaded(tab, "Conflicts CSV")[1..]
    .has("Trim thruster|exhaust hits|+Y wing|Turning 51° to 129°|6.092")
  expect verdict(tab) == "3 conflicts" and tallies(tab) == ["1", "1", "1", "2", "1"]

  tab.click("Show Trim thruster exhaust hits +Y wing, Turning 51° to 129°")
  expect shown_pose(tab) == "Deployed 89°"
  expect tab.count(css(".beam")) == 1 and tab.count(css(".beam.chosen.blocked")) == 1
  expect tab.count(css(".wing + .cells + .scorch")) > 0
}

test "a keep-out splits a run, and switches the item off at the listed angles inside it" {
  set_time_limit(120s)
  tab = open_turning("Trim thruster on +Y")
  keep_out(tab, 80, 100)
  expect tab.texts(css(".inspector .outcome")) == ["Clear", "Clear", "Clear", "Off", "Clear"]
  expect tallies(tab) == ["1", "1", "1", "1", "1"] and tab.value("From") == ""
  runs = "Turning 51° to 79° by 5.6° Turning 101° to 129° by 5.6°"
  expect cases_of(tab, trim_row) == [runs]
  for (run, deepest) in [("51° to 79°", "79°"), ("101° to 129°", "101°")] {
    tab.click("Show Trim thruster exhaust hits +Y wing, Turning {run}")
    expect shown_pose(tab) == "Deployed {deepest}"
  }

  for angle in ["60", "85"] { list_angle(tab, angle) }
  expect cases_of(tab, trim_row) == ["Deployed 60° by 2.3° {runs}"]
  expect tab.texts(css(".inspector .outcome"))[3..6] == ["Blocked", "Off", "Off"]
}

test "another item blocks a cone all the way round, and keep-outs join up but leave a degree" {
  set_time_limit(120s)
  tab = open_turning("Star camera A on +X")
  listed = "Deployed 45° by 12.4° Deployed 90° by 12.4° Deployed 135° by 12.4°"
  expect cases_of(tab, camera_row) == ["Deployed 0° by 12.4° {listed} Turning 0° to 179° by 12.4°"]
  tab.click("Keep out of the wings")
  expect said(tab).contains("nothing to add") and keep_outs_of(tab).is_empty()
  keep_out(tab, 170, 10)
  keep_out(tab, 11, 20)
  expect keep_outs_of(tab) == ["0° to 20°", "170° to 179°"]
  expect cases_of(tab, camera_row) == ["{listed} Turning 21° to 169° by 12.4°"]

  keep_out(tab, 21, 169)
  expect said(tab).contains("all 180 degrees") and keep_outs_of(tab).size == 2
  keep_out(tab, 21, 135)
  expect cases_of(tab, camera_row) == ["Turning 136° to 169° by 12.4°"]
  tab.click("Show Star camera A view blocked by Downlink dish, Turning 136° to 169°")
  expect shown_pose(tab) == "Deployed 136°" and tab.count(css(".hit")) == 1

  tab.click("Remove keep-out 0° to 135°")
  expect keep_outs_of(tab) == ["170° to 179°"]
  tab.click("Undo")
  expect keep_outs_of(tab) == ["0° to 135°", "170° to 179°"]
  tab.click("Undo")
  expect keep_outs_of(tab) == ["0° to 20°", "170° to 179°"]
}

test "each way sets the other's choices aside, and Folded keeps its own tick" {
  set_time_limit(120s)
  tab = open_tab("/")
  tab.click("Deployed 45°")
  tab.click("Through the whole turn")
  keep_out(tab, 90, 90)
  expect ticks(tab) == [false, true, true, false, true] and keep_outs_of(tab) == ["90°"]
  expect tab.is_disabled(role(:checkbox, "Deployed 45°"))
  tab.click("Folded")

  tab.click("At the ticked angles")
  expect ticks(tab) == [true, true, false, true, true] and keep_outs_of(tab).is_empty()
  tab.click("Undo")
  expect tab.is_checked("Through the whole turn") and keep_outs_of(tab) == ["90°"]
}

test "keep-outs stay put when their item is moved or aimed" {
  tab = open_turning("Trim thruster on +Y")
  keep_out(tab, 51, 129)
  expect verdict(tab) == "2 conflicts"
  enter(tab, "Tilt", "10")
  tab.press_in("Trim thruster on +Y", "down")
  expect keep_outs_of(tab) == ["51° to 129°"] and verdict(tab) == "3 conflicts"
}

test "From, To and Guard give their ranges" {
  set_time_limit(120s)
  tab = open_turning("Trim thruster on +Y")
  expect refuses_beyond(tab, "From", 0, 179)
  tab.type("From", "179")
  expect refuses_beyond(tab, "To", 0, 179)
  enter(tab, "To", "0")
  expect keep_outs_of(tab) == ["0°", "179°"] and refuses_beyond(tab, "Guard", 0, 30)

  // The button doesn't go on with the guard that there was before.
  guard_by(tab, 31)
  expect said(tab).contains("from 0 to 30") and keep_outs_of(tab).size == 2
  guard_by(tab, 30)
  expect keep_outs_of(tab) == ["0°", "21° to 159°", "179°"]
}

test "keeping out of the wings clears the trim thruster in one step, which is saved" {
  set_time_limit(120s)
  tab = open_turning("Trim thruster on +Y")
  before = cases_of(tab, trim_row)
  tab.click("Keep out of the wings")
  expect tab.value("Guard") == "5" and keep_outs_of(tab) == ["46° to 134°"]
  expect cases_of(tab, trim_row).is_empty() and verdict(tab) == "2 conflicts"
  tab.click("Keep out of the wings")
  expect said(tab).contains("nothing to add")
  tab.click("Undo")
  expect keep_outs_of(tab).is_empty() and cases_of(tab, trim_row) == before

  guard_by(tab, 0)
  tab.reload()
  tab.click("File")
  tab.click("Save to a file")
  other = open_tab("/", browser: "colleague")
  other.add_file("satellite.json", "application/json", tab.downloads()[0].body)
  other.type("Design file", "satellite.json")
  for it in [tab, other] {
    it.focus("Trim thruster on +Y")
    expect keep_outs_of(it) == ["51° to 129°"] and verdict(it) == "2 conflicts"
  }

  tab.click("At the ticked angles")
  expect cases_of(tab, trim_row) == ["Deployed 90° by 6.1°"]
  tab.click("Through the whole turn")
  expect keep_outs_of(tab) == ["51° to 129°"]
}

test "the guard that was entered carries over to another item, until a reload" {
  set_time_limit(120s)
  tab = open_turning("Trim thruster on +Y")
  enter(tab, "Guard", "12")
  expect keep_outs_of(tab) == ["39° to 141°"]
  tab.focus("Main engine on −Z")
  tab.click("Through the whole turn")
  expect tab.value("Guard") == "12"
  tab.type("Guard", "3")
  tab.press("ctrl+z")
  expect tab.value("Guard") == "12" and tab.is_checked("Through the whole turn")
  tab.reload()
  tab.focus("Trim thruster on +Y")
  expect tab.value("Guard") == "5" and keep_outs_of(tab) == ["39° to 141°"]
}

test "a new thruster is checked between the listed angles, and its guard goes round through 0°" {
  set_time_limit(120s)
  tab = open_on(design_of([]))
  tab.click("Add Thruster")
  expect tab.is_checked("Through the whole turn") and keep_outs_of(tab).is_empty()
  tab.type(role(:field, "Face"), "+X")
  for (label, text) in [
    ("Name", "Jet"), ("Right", "400"), ("Up", "250"), ("Tilt", "90"), ("Azimuth", "90"),
    ("Half-angle", "5"),
  ] {
    enter(tab, label, text)
  }

  expect cases_of(tab, "Jet +X exhaust hits +Y wing") == ["Turning 138° to 173° by 1.8°"]
  expect verdict(tab) == "1 conflict" and tab.count(css(".tally.bad")) == 0
  tab.click("At the ticked angles")
  expect ticks(tab) == List.filled(5, true) and verdict(tab) == "No conflicts"
  tab.click("Through the whole turn")
  guard_by(tab, 10)
  expect keep_outs_of(tab) == ["0° to 3°", "128° to 179°"] and verdict(tab) == "No conflicts"
}

const upright = Item { ..jet, aim: Aim {} }

test "a cone that's on a wing all the way round can't be kept out of it" {
  tab = open_on(design_of([
    Item { ..upright, spot: Spot { face: :plus_y, up: 520 }, half_angle: 25 },
  ]))
  cases = tab.texts(css(".case"))
  expect cases[..4].map(it => it.cut_text("°").0)
    == ["Deployed 0", "Deployed 45", "Deployed 90", "Deployed 135"]
  expect cases[4..] == ["Turning 0° to 179° by 24.3°"]
  for degrees in [5, 0] {
    guard_by(tab, degrees)
    expect said(tab).contains("all 180 degrees") and tab.is_disabled("Undo")
    expect keep_outs_of(tab).is_empty() and tab.texts(css(".case")) == cases
  }
}

test "a keep-out doesn't hide a collision" {
  spot = Spot { face: :plus_y, right: 170, up: 420 }
  tab = open_on(design_of([Item { ..upright, spot, width: 20, height: 600, half_angle: 2 }]))
  collision = "Jet +Y collides with +Y wing Turning 66° to 70°"
  expect tab.texts(table_rows)
    == ["Jet +Y exhaust hits +Y wing Turning 60° to 76° by 2.0°", collision]
  guard_by(tab, 0)
  expect keep_outs_of(tab) == ["60° to 76°"] and tab.texts(table_rows) == [collision]
}

test "a file with a keep-out beyond 179°, or with all 180 degrees kept out, changes nothing" {
  tab = open_turning("Trim thruster on +Y")
  keep_out(tab, 0, 100)
  good = stored_text(tab) else panic("it was saved")
  for last in ["180", "179"] {
    tab.add_file(
      "{last}.json",
      "application/json",
      good.replace(`"last":100`, `"last":` + last).bytes,
    )
    tab.type("Design file", "{last}.json")
    expect said(tab).contains("isn't a design") and stored_text(tab) == good
  }
}

test "two tabs that each add a keep-out keep both" {
  tab = open_turning("Trim thruster on +Y")
  other = open_tab("/")
  other.focus("Trim thruster on +Y")
  other.type("From", "10")
  tab.click("Keep out of the wings")
  enter(other, "To", "20")
  for it in [tab, other] { expect keep_outs_of(it) == ["10° to 20°", "46° to 134°"] }
}

test "a refusal doesn't cover the button that it's about" {
  tab = open_turning("Trim thruster on +Y")
  tab.resize(1280, 900)
  guard_by(tab, 31)
  guard_by(tab, 0)
  expect tab.count(css(".toast")) == 1 and keep_outs_of(tab) == ["51° to 129°"]
}
