import test_tabs { css, open_tab, role, wait }
import ./helpers/readings { downloaded, keep_outs_of, table_rows, verdict }
import ./helpers/steps { enter, open_on, open_setup }
import ./helpers/stored { has_stored }
import ./model/body { Face, Spot }
import ./model/design { Design, max_items }
import ./model/item { Aim, Item, Kind }
import ./model/mirror { add_mirror_image }
import ./model/wings { Wings }

with test_tabs

test "the page has its title" {
  expect open_tab("/").title() == "Satellite Faces and Clear Views"
}

test "README.md's example mends the sample, and the three files say so" {
  set_time_limit(120s)
  tab = open_tab("/")
  enter(tab, "Tilt", "30")
  expect verdict(tab) == "2 conflicts"

  tab.focus("Trim thruster on +Y")
  tab.click("Through the whole turn")
  tab.click("Keep out of the wings")
  expect keep_outs_of(tab) == ["46° to 134°"] and verdict(tab) == "1 conflict"

  tab.focus("Launch beacon on −Y")
  enter(tab, "Up", "-540")
  expect verdict(tab) == "No conflicts"

  expect downloaded(tab, "Conflicts CSV") == ["item|problem|obstacle|wing_position|depth_deg"]
  expect downloaded(tab, "Keep-outs CSV") == ["item|from_deg|to_deg", "Trim thruster|46|134"]
  expect downloaded(tab, "Mounting CSV")[1]
    == "Star camera A|+X|500.0|-220.0|300.0|0.8660|0.0000|0.5000|35"
}

test "the help opens, and keeps the Delete key from the design" {
  tab = open_tab("/")
  tab.click("Help")
  expect tab.has_text(role(:dialog), "stands 80 mm off")
  tab.press("delete")
  tab.press("escape")
  expect tab.count(role(:dialog)) == 0 and tab.count(css(".piece")) == 8
}

test "the help says what's checked as the wings turn, and what isn't" {
  tab = open_tab("/")
  tab.click("Help")
  for words in [
    "every whole degree from 0 to 179, listed or not",
    "only where their items operate",
    "Fractions of a degree and the unfolding aren't checked",
    "through exhaust is no conflict",
    "every whole degree outside its keep-outs",
    "the Guard on either side",
    "never hide a collision",
    "its deepest degree",
  ] {
    expect tab.has_text(role(:dialog), words)
  }
}

test "the help explains the Mirror buttons" {
  tab = open_tab("/")
  tab.click("Help")
  for words in ["“Mirror X”, “Mirror Y” and “Mirror Z”", "changes sign", "into 180 − a"] {
    expect tab.has_text(role(:dialog), words)
  }
}

test "a cone that's off everywhere is pointed out" {
  tab = open_tab("/")
  expect tab.count(css(".badge")) == 0
  tab.focus("Launch beacon on −Y")
  tab.click("Folded")
  expect tab.texts(css(".badge")) == ["1 cone never checked"]
}

test "the page fits a phone and a tablet" {
  tab = open_tab("/")
  tab.resize(each(360, 800), 800)
  expect not tab.overflows_horizontally(css("html"))
}

test "nothing that's done at random breaks the page" {
  set_time_limit(120s)
  open_tab("/").run_random_steps(80)
}

fn largest_design() -> Design {
  var crowded = Design()
  for angle in [15, 30, 60, 75, 105, 120, 150, 165] { crowded.add_angle(angle) }
  for i in 0..max_items {
    crowded.add(Item {
      ..Item(u32(i), "Item {i}", Kind.all[i % 5]),
      spot: Spot { face: Face.all[i % 6], right: i / 6 % 3 * 380 - 380, up: i / 18 * 380 - 380 },
      aim: Aim { tilt: i, azimuth: i * 9 },
      width: 150,
      length: 150,
      operates: crowded.poses(),
    })
  }

  crowded
}

test "the largest design can be edited, and takes no more items" {
  set_time_limit(120s)
  tab = open_on(largest_design())
  for _ in 0..10 { tab.press_in("Item 0 on +X", "up") }
  wait(1s)
  tab.click("Add Box")
  expect tab.value("Up") == "-280" and tab.has_text(css(".toast"), "40 items at most")
}

test "the shortest body moves many of the largest design's items, and Ctrl+Z puts it all back" {
  set_time_limit(120s)
  tab = open_on(largest_design())
  open_setup(tab)
  tab.type("Along Z", "100")
  tab.press("enter")

  // Of the 28 items on the four sides, 12 are level with the center.
  expect tab.has_text(css(".toast"), "Item 0, Item 1, Item 2 and 13 more.")
  tab.press("ctrl+z")
  expect has_stored(tab, largest_design())
}

test "the largest design can be edited with every item in the way of the longest wings" {
  set_time_limit(120s)
  var forest = largest_design()
  forest.set_wings(Wings { panels: 6, panel_width: 1200, panel_length: 100, boom: 100 })
  for i, it in copy forest.items {
    face = [Face.plus_y, Face.minus_y][i % 2]
    spot = Spot { face, right: i / 2 % 5 * 190 - 380, up: i / 10 * 200 - 300 }
    forest.update(Item { ..it, spot, aim: Aim {}, height: 700, half_angle: 1 })
  }

  tab = open_on(forest)
  for _ in 0..10 { tab.press_in("Item 0 on +Y", "down") }
  expect tab.value("Up") == "-400"
  expect tab.texts(table_rows).count(row => row.contains("Turning")) == max_items
}

test "the largest design can be edited with every item operating through the whole turn" {
  set_time_limit(5m)
  var turning = largest_design()
  for it in copy turning.items { turning.update(Item { ..it, way: :whole_turn }) }
  tab = open_on(turning)
  for _ in 0..10 { tab.press_in("Item 0 on +X", "up") }
  expect tab.value("Up") == "-280"
}

test "the largest design can be made by mirroring, with no mirrored angle listed" {
  set_time_limit(5m)
  var half = largest_design()
  for it in copy half.items[20..] { half.remove(it.id) }
  for i, angle in copy half.angles {
    half.remove_angle(angle)
    half.add_angle(1 + i)
  }

  for it in copy half.items[1..] {
    _ = add_mirror_image(edit half, it, if it.spot.up == 0 { :x } else { :z })
  }

  tab = open_on(half)
  tab.focus("Item 0 on +X")
  tab.click("Mirror X")
  expect tab.count(css(".piece")) == max_items and tab.count(css(".pose")) == 25
  for _ in 0..10 { tab.press_in("Item 0 mirror on −X", "up") }
  expect (tab.value("Right"), tab.value("Up")) == ("380", "-280")
}
