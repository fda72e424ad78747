// Taps, pinches and drags by finger.
import test_tabs { BrowserTab, css, open_tab, wait }
import ../drawing/sheet { toward }
import ../helpers/readings { place_of, sheet_target, verdict }
import ../helpers/stored { stored_text }

with test_tabs

// Points of the sample's sheet, in the drawing's own units.
const camera_b = (346.2, 373.0)
const beacon = (83.2, 417.2)
const radiator = (688.0, 305.8)
const telescope = (352.0, 63.9)
const bare = (560.0, 380.0)

fn open_phone() -> BrowserTab {
  tab = open_tab("/")
  tab.resize(390, 800)
  tab
}

fn touch(tab: BrowserTab, at: (F64, F64), finger: Int = 1) {
  tab.finger_down(sheet_target, at.0, at.1, finger: finger)
}

// Slides a finger to so many screen pixels across and down from a point of the sheet.
fn slide(tab: BrowserTab, from: (F64, F64), across: F64, down: F64, finger: Int = 1) {
  pixel = 800.0 / tab.bounding_box(sheet_target).width
  tab.finger_move(sheet_target, from.0 + across * pixel, from.1 + down * pixel, finger: finger)
}

fn zoom_in(tab: BrowserTab) {
  tab.click(css(".panel.sheet [aria-label='Zoom in']"))
  wait(1s)
}

// Whether the sample is shown, with nothing saved and nothing to undo.
fn shows_unedited_sample(tab: BrowserTab) -> Bool {
  stored_text(tab) is none and tab.is_disabled("Undo") and verdict(tab) == "3 conflicts"
}

test "on a phone, a tap that slips 7 pixels only selects, zoomed in or not" {
  set_time_limit(120s)
  tab = open_phone()
  is_zoomed = each(false, true)
  if is_zoomed { zoom_in(tab) }
  touch(tab, camera_b)
  slide(tab, camera_b, 7.0, 0.0)
  tab.finger_up()
  expect place_of(tab) == ["Star camera B", "plus_x", "220", "-250"]

  // This pans the beacon into sight.
  if is_zoomed {
    touch(tab, (230.0, 350.0))
    slide(tab, (230.0, 350.0), 170.0, 0.0)
    tab.finger_up()
  }

  touch(tab, beacon)
  slide(tab, beacon, 0.0, 7.0)
  tab.finger_up()
  expect place_of(tab) == ["Launch beacon", "minus_y", "-150", "-480"]
    and shows_unedited_sample(tab)
}

test "on a phone, a finger drags an item to another face, as one step to undo" {
  tab = open_phone()
  touch(tab, telescope)
  tab.finger_move(sheet_target, 265.6, 344.2)
  tab.finger_up()
  expect tab.is_visible("Telescope on +X")
    and place_of(tab) == ["Telescope", "plus_x", "-200", "-100"]
  tab.click("Undo")
  expect tab.is_visible("Telescope on +Z") and tab.is_disabled("Undo")
}

test "a pinch that starts on an item leaves it where it was, whichever finger lifts first" {
  tab = open_phone()
  touch(tab, radiator)
  touch(tab, bare, finger: 2)
  slide(tab, radiator, 26.0, -15.0)
  slide(tab, bare, -26.0, 15.0, finger: 2)
  for finger in each([1, 2], [2, 1]) { tab.finger_up(finger: finger) }
  expect place_of(tab) == ["Radiator", "minus_x", "0", "100"] and shows_unedited_sample(tab)
}

test "a finger selects within 8 pixels and drags beyond, any way and at any width and zoom" {
  set_time_limit(5m)
  tab = open_tab("/")
  tab.resize(each(320, 800, 1920), 1000)
  for _ in 0..3 {
    for azimuth in 0..360 by 45 {
      way = toward(F64(azimuth))
      touch(tab, camera_b)
      slide(tab, camera_b, 8.0 * way.x, 8.0 * way.y)
      tab.finger_up()
      expect place_of(tab) == ["Star camera B", "plus_x", "220", "-250"] and tab.is_disabled("Undo")
    }

    touch(tab, camera_b)
    slide(tab, camera_b, -20.0, 0.0)
    tab.finger_up()
    expect tab.value("Right") != "220"
    tab.click("Undo")
    zoom_in(tab)
  }
}

// Where a finger can come down. On a tablet, the model and the dial are beside the sheet.
table Landing | selector: Str | x: F64 | y: F64 {
  on_radiator | "#net"        | 688.0  | 305.8
  on_camera   | "#net"        | 261.8  | 267.4
  on_bare     | "#net"        | 560.0  | 380.0
  on_model    | "#model"      | -200.0 | 0.0
  on_dial     | "#dial"       | 20.0   | 20.0
}

fn Landing.touch(self, tab: BrowserTab, finger: Int) {
  tab.finger_down(css(@selector), @x + F64(finger), @y, finger: finger)
}

fn Landing.slide(self, tab: BrowserTab, finger: Int, up: F64) {
  tab.finger_move(css(@selector), @x, @y - up, finger: finger)
}

test "two fingers never change the design, wherever they land and however they go" {
  set_time_limit(5m)
  first = each(Landing.all)
  tab = open_tab("/")
  tab.resize(800, 1200)
  for second in Landing.all {
    for (head_start, lifted, left) in [(0.0, 1, 2), (30.0, 2, 1)] {
      landings = [first, second]
      first.touch(tab, 1)
      first.slide(tab, 1, head_start)
      second.touch(tab, 2)
      first.slide(tab, 1, 50.0)
      second.slide(tab, 2, -50.0)
      tab.finger_up(finger: lifted)
      landings[left - 1].slide(tab, left, 70.0)
      tab.finger_up(finger: left)
      expect (second, head_start, shows_unedited_sample(tab)) == (second, head_start, true)
      tab.click(css(".panel.sheet [aria-label='Show all']"))
      wait(1s)
    }
  }

  // One finger can still drag afterward.
  Landing.on_radiator.touch(tab, 1)
  Landing.on_radiator.slide(tab, 1, 38.4)
  tab.finger_up()
  expect place_of(tab) == ["Radiator", "minus_x", "-10", "300"]
}
