import test_tabs { BrowserTab, css, open_tab, role }
import ./conflict_table { sheet_of, shown_pose }
import ./field { refuses_beyond, said }
import ./inspector { enter, verdict }

with test_tabs

// The sample, with one of its items selected and operating through the whole turn.
pub fn open_turning(item: Str) -> BrowserTab {
  tab = open_tab("/")
  tab.focus(item)
  tab.click("Through the whole turn")
  tab
}

pub fn keep_out(tab: BrowserTab, from: Int, to: Int) {
  tab.type("From", "{from}")
  enter(tab, "To", "{to}")
}

pub fn keep_outs_of(tab: BrowserTab) -> List<Text> { tab.texts(css(".keep-outs button")) }

// The wing positions and runs in each of the conflict table's rows that starts with these words.
fn cases_of(tab: BrowserTab, start: Str) -> List<Text> {
  tab.texts(css("tbody tr")).filter_map(row => Text(try row.strip_prefix("{start} ")))
}

const trim = "Trim thruster +Y exhaust hits +Y wing"
const camera = "Star camera A +X view blocked by Downlink dish +Z"

fn tallies(tab: BrowserTab) -> List<Text> { tab.texts(css(".tally")) }

fn list_angle(tab: BrowserTab, angle: Str) {
  tab.click(role(:button, "Body and wings"))
  enter(tab, "New angle", angle)
  tab.click("Done")
}

test "through the whole turn, the trim thruster has a run, which shows its deepest degree" {
  tab = open_turning("Trim thruster on +Y")
  expect cases_of(tab, trim) == ["Deployed 90° by 6.1° Turning 51° to 129° by 6.1°"]
  expect sheet_of(tab).has("Trim thruster|exhaust hits|+Y wing|Turning 51° to 129°|6.092")
  expect verdict(tab) == "3 conflicts" and tallies(tab) == ["1", "1", "1", "2", "1"]

  tab.click("Show Trim thruster exhaust hits +Y wing, Turning 51° to 129°")
  expect shown_pose(tab) == "Deployed 89°"
  expect tab.count(css(".beam")) == 1 and tab.count(css(".beam.chosen.blocked")) == 1
  expect tab.count(css(".wing + .cells + .scorch")) > 0
}

test "a keep-out splits a run, and switches the item off at the listed angles inside it" {
  set_time_limit(120s)
  tab = open_turning("Trim thruster on +Y")
  keep_out(tab, 80, 100)
  expect tab.texts(css(".inspector .outcome")) == ["Clear", "Clear", "Clear", "Off", "Clear"]
  expect tallies(tab) == ["1", "1", "1", "1", "1"] and tab.value("From") == ""
  runs = "Turning 51° to 79° by 5.6° Turning 101° to 129° by 5.6°"
  expect cases_of(tab, trim) == [runs]
  for (run, deepest) in [("51° to 79°", "79°"), ("101° to 129°", "101°")] {
    tab.click("Show Trim thruster exhaust hits +Y wing, Turning {run}")
    expect shown_pose(tab) == "Deployed {deepest}"
  }

  for angle in ["60", "85"] { list_angle(tab, angle) }
  expect cases_of(tab, trim) == ["Deployed 60° by 2.3° {runs}"]
  expect tab.texts(css(".inspector .outcome"))[3..6] == ["Blocked", "Off", "Off"]
}

test "another item blocks a cone all the way round, and keep-outs join up but leave a degree" {
  set_time_limit(120s)
  tab = open_turning("Star camera A on +X")
  listed = "Deployed 45° by 12.4° Deployed 90° by 12.4° Deployed 135° by 12.4°"
  expect cases_of(tab, camera) == ["Deployed 0° by 12.4° {listed} Turning 0° to 179° by 12.4°"]
  keep_out(tab, 170, 10)
  keep_out(tab, 11, 20)
  expect keep_outs_of(tab) == ["0° to 20°", "170° to 179°"]
  expect cases_of(tab, camera) == ["{listed} Turning 21° to 169° by 12.4°"]

  keep_out(tab, 21, 169)
  expect said(tab).contains("all 180 degrees") and keep_outs_of(tab).size == 2
  keep_out(tab, 21, 135)
  expect cases_of(tab, camera) == ["Turning 136° to 169° by 12.4°"]
  tab.click("Show Star camera A view blocked by Downlink dish, Turning 136° to 169°")
  expect shown_pose(tab) == "Deployed 136°" and tab.count(css(".hit")) == 1

  tab.click("Remove keep-out 0° to 135°")
  expect keep_outs_of(tab) == ["170° to 179°"]
  tab.click("Undo")
  expect keep_outs_of(tab) == ["0° to 135°", "170° to 179°"]
  tab.click("Undo")
  expect keep_outs_of(tab) == ["0° to 20°", "170° to 179°"]
}

fn ticks(tab: BrowserTab) -> List<Bool> {
  ["Folded", "Deployed 0°", "Deployed 45°", "Deployed 90°", "Deployed 135°"].map(
    label => tab.is_checked(role(:checkbox, label))
  )
}

test "each way sets the other's choices aside, and Folded keeps its own tick" {
  set_time_limit(120s)
  tab = open_tab("/")
  tab.click("Deployed 45°")
  tab.click("Through the whole turn")
  keep_out(tab, 90, 90)
  expect ticks(tab) == [false, true, true, false, true] and keep_outs_of(tab) == ["90°"]
  expect tab.is_disabled(role(:checkbox, "Deployed 45°"))
  tab.click("Folded")

  tab.click("At the ticked angles")
  expect ticks(tab) == [true, true, false, true, true] and keep_outs_of(tab).is_empty()
  tab.click("Undo")
  expect tab.is_checked("Through the whole turn") and keep_outs_of(tab) == ["90°"]
}

test "keep-outs stay put when their item is moved or aimed" {
  tab = open_turning("Trim thruster on +Y")
  keep_out(tab, 51, 129)
  expect verdict(tab) == "2 conflicts"
  enter(tab, "Tilt", "10")
  tab.press_in("Trim thruster on +Y", "down")
  expect keep_outs_of(tab) == ["51° to 129°"] and verdict(tab) == "3 conflicts"
}

test "From and To give their range" {
  set_time_limit(120s)
  tab = open_turning("Trim thruster on +Y")
  expect refuses_beyond(tab, "From", 0, 179)
  tab.type("From", "179")
  expect refuses_beyond(tab, "To", 0, 179)
  enter(tab, "To", "0")
  expect keep_outs_of(tab) == ["0°", "179°"]
}
