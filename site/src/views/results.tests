import test_tabs { css, open_tab }
import ../helpers/designs { design_of, lines_of }
import ../helpers/items { jet, kept_out }
import ../helpers/readings { table_rows }
import ../helpers/steps { enter, open_on, open_turning }
import ../helpers/stored { store_design }
import ../model/body { Spot }
import ../model/item { Aim, Item }
import ../model/sample { sample_design }

with test_tabs

test "each conflict names both parts, and the wing positions that cause it" {
  tab = open_tab("/")
  expect tab.texts(table_rows) == [
    "Star camera A +X view blocked by Downlink dish +Z Deployed 0° by 12.4° Deployed 45° by 12.4° Deployed 90° by 12.4° Deployed 135° by 12.4°",
    "Trim thruster +Y exhaust hits +Y wing Deployed 90° by 6.1°",
    "Launch beacon −Y view blocked by −Y wing Folded by 17.4°",
  ]
}

test "pressing a conflict shows its item and its wing position" {
  tab = open_tab("/")
  tab.click("Show Launch beacon view blocked by −Y wing, Folded")
  expect tab.texts(css("[aria-pressed=true]")) == ["Folded 1", "Launch beacon"]

  // The model has turned to the beacon's face, so its cone is painted after the body.
  expect tab.count(css(".hull ~ .beam.chosen")) == 1
}

test "the checks say where each cone is off, clear or blocked" {
  tab = open_tab("/")
  tab.click("Every check")
  expect tab.texts(table_rows) == [
    "Star camera A +X Off Blocked Blocked Blocked Blocked Off",
    "Star camera B +X Off Clear Clear Clear Clear Off",
    "Downlink dish +Z Off Clear Clear Clear Clear Off",
    "Telescope +Z Off Clear Clear Clear Clear Off",
    "Radiator −X Clear Clear Clear Clear Clear Off",
    "Main engine −Z Off Clear Clear Clear Clear Off",
    "Trim thruster +Y Clear Clear Clear Blocked Clear Off",
    "Launch beacon −Y Blocked Off Off Off Off Off",
  ]
}

test "the last column is for the cones that operate through the whole turn" {
  tab = open_turning("Trim thruster on +Y")
  tab.click("Every check")
  turning = css("tbody td:last-child")
  expect tab.texts(css("th")).last() == "Turning"
  expect tab.texts(turning) == ["Off", "Off", "Off", "Off", "Off", "Off", "Blocked", "Off"]
  tab.click("Keep out of the wings")
  expect tab.texts(table_rows)[6] == "Trim thruster +Y Clear Clear Clear Off Clear Clear"

  // Being in another's cone is no run of its own cone.
  for other in ["Star camera A on +X", "Downlink dish on +Z"] {
    tab.focus(other)
    tab.click("Through the whole turn")
  }

  expect tab.texts(turning)[..3] == ["Blocked", "Off", "Clear"]
}

test "a collision's run doesn't make a cone blocked" {
  spot = Spot { face: :plus_y, right: 170, up: 420 }
  tab = open_on(design_of([Item { ..jet, spot, aim: Aim {}, width: 20, height: 2000 }]))
  expect tab.texts(table_rows) == ["Jet +Y collides with +Y wing Turning 66° to 70°"]
  tab.click("Every check")
  expect tab.texts(table_rows) == ["Jet +Y Clear Clear Clear Clear Clear Clear"]
}

test "the mounting table has each item's foot and axis" {
  tab = open_tab("/")
  tab.click("Mounting coordinates")
  expect tab.texts(table_rows) == [
    "Star camera A +X 500.0 -220.0 300.0 0.4226 0.0000 0.9063 35",
    "Star camera B +X 500.0 220.0 -250.0 0.8660 0.2500 -0.4330 25",
    "Downlink dish +Z 240.0 -190.0 600.0 0.6428 0.0000 0.7660 10",
    "Telescope +Z -260.0 250.0 600.0 0.0000 0.0000 1.0000 10",
    "Radiator −X -500.0 0.0 100.0 -1.0000 0.0000 0.0000 50",
    "Main engine −Z 0.0 0.0 -600.0 0.0000 0.0000 -1.0000 20",
    "Trim thruster +Y 0.0 500.0 520.0 0.0000 0.9703 0.2419 22",
    "Launch beacon −Y -150.0 -500.0 -480.0 0.0000 -1.0000 0.0000 40",
  ]
}

test "the downloads are of the design as it now is" {
  tab = open_tab("/")
  tab.press_in("Launch beacon on −Y", "down")
  tab.click("Conflicts CSV")
  tab.click("Mounting CSV")
  expect tab.downloads().map(file => (file.name, lines_of(file.text()).last() else "")) == [
    ("conflicts.csv", "Launch beacon|view blocked by|−Y wing|Folded|9.744"),
    ("mounting.csv", "Launch beacon|−Y|-150.0|-500.0|-490.0|0.0000|-1.0000|0.0000|40"),
  ]
}

test "two conflicts that read alike each name their own parts" {
  var alike = design_of([
    Item(1, "A collides with B", :box),
    Item(2, "C", :box),
    Item { ..Item(3, "A", :box), spot: Spot { face: :minus_z } },
    Item { ..Item(4, "B collides with C", :box), spot: Spot { face: :minus_z } },
  ])
  for angle in [45, 90, 135] { alike.remove_angle(angle) }
  tab = open_on(alike)
  expect tab.texts(table_rows) == [
    "A collides with B +Z collides with C +Z Folded Deployed 0°",
    "A −Z collides with B collides with C −Z Folded Deployed 0°",
  ]
  expect tab.count(css(".trouble-link")) == 2
}

test "a conflict's row shows all of a long name" {
  tab = open_tab("/")
  enter(tab, "Name", "Wide Mapping Camera MW A")
  expect not tab.overflows_horizontally(css("td"))
}

test "no table cuts anything off, with the widest names and the most angles, on any screen" {
  set_time_limit(120s)
  var wide = sample_design()
  for angle in [15, 30, 60, 75, 105, 120, 150, 165] { wide.add_angle(angle) }
  for it in copy wide.items {
    wide.update(Item { ..it, name: "{it.id}".pad_start(item.max_name_length, fill: 'W') })
  }

  wide.update(Item {
    ..wide.items[6],
    way: :whole_turn,
    keep_outs: kept_out([(170, 10), (100, 110)]),
  })

  tab = open_on(wide)
  for width in [360, 800, 1280, 1920] {
    tab.resize(width, 3000)
    for shown in Report.all {
      tab.click(shown.label)
      expect tab.count(table_rows) >= 3
      expect not tab.overflows_horizontally(css("html, tbody tr, th *, td, td button"))
    }
  }
}

// Each name here is one word, so it's broken just if it takes two lines.
test "no table breaks a word that has room on a line of its own, on any screen" {
  set_time_limit(5m)
  tab = open_tab("/")
  for (word, widths) in [
    ("Downlink", [320, 390, 800, 1280].list()),
    ("Magnetometers", [320, 390, 800, 1280].list()),
    ("Magnetometer_boom_tip_0", [320, 390].list()),
  ] {
    var named = sample_design()
    for it in copy named.items { named.update(Item { ..it, name: "{word}{it.id}" }) }
    store_design(tab, named)
    for width in widths {
      tab.resize(width, 3000)
      for shown in [Report.checks, Report.conflicts] {
        tab.click(shown.label)
        for box in tab.bounding_boxes(css("button.name > span")) {
          expect (word, width, box.height < 25.0) == (word, width, true)
        }
      }

      // Nor do the names squeeze the words beside them. "blocked" is 48 pixels wide.
      expect tab.bounding_boxes(css("td > .muted")).all(box => box.width >= 48.0)
    }
  }
}
