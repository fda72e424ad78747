import test_tabs { BrowserTab, css, open_tab }
import vectors { vec2 }
import ../drawing/sheet { Point }
import ../helpers/designs { conflicts_of, design_of }
import ../helpers/steps { open_on }
import ../model/body { Body, Spot }
import ../model/item { Item }
import ../model/sample { sample_design }

with test_tabs

test "the model shows just the cones that operate, and marks each hit" {
  tab = open_tab("/")
  expect (tab.count(css(".beam")), tab.count(css(".beam.blocked")), tab.count(css(".hit")))
    == (7, 2, 2)
  tab.click("Folded, 1 conflict")
  expect (tab.count(css(".beam")), tab.count(css(".beam.blocked")), tab.count(css(".hit")))
    == (3, 1, 1)
  expect tab.has_text(css(".legend"), "3 cones operating")
}

test "the model turns while it's dragged, and then stops" {
  tab = open_tab("/")
  rim = css(".beam.chosen .rim")
  first = tab.attribute(rim, "d")
  tab.point_at(css("#model"), 0.0, 0.0)
  tab.pointer_down()
  tab.point_at(css("#model"), 90.0, 20.0)
  tab.pointer_up()
  turned = tab.attribute(rim, "d")
  tab.point_at(css("#model"), -90.0, 20.0)
  expect turned != first and tab.attribute(rim, "d") == turned
}

// The telescope's middle is at (−260, 250, 760), which the first view draws near (53, −106).
test "clicking an item in the model selects it" {
  tab = open_tab("/")
  tab.point_at(css("#model"), 53.0, -106.0)
  tab.pointer_down()
  tab.pointer_up()
  expect tab.value("Name") == "Telescope"
}

test "the model has just the red patches of its scene" {
  tab = open_tab("/")
  expected = Scene(sample_design(), :deployed(90), conflicts_of(sample_design()))
  red = expected.tiles(Camera {}.lens(drawn_radius / expected.radius()))
    .filter(it => it.scorch != "")
  expect red.any(it => it.owner == :wing(:plus_y)) and tab.count(css(".scorch")) == red.size
  expect red.all(it => tab.count(css(".scorch[d='{it.scorch}']")) == 1)
}

fn point_of(tab: BrowserTab, target: Str, x: Str, y: Str) -> Point {
  numbers = [x, y].map(it => tab.attribute(target, it)?.to_float() else panic("it's a number"))
  vec2(numbers[0], numbers[1])
}

const axis_faces = [Face.plus_x, Face.plus_y, Face.plus_z]

// Where the middle of an axis's label is. Its baseline is 4 below that.
fn label_of(tab: BrowserTab, face: Face) -> Point {
  point_of(tab, css(".axes text", text: face.label), "x", "y") - vec2(0.0, 4.0)
}

test "in the first view, +Z points up the picture, +X to the left and +Y to the right" {
  tab = open_tab("/")
  expect label_of(tab, :plus_z).y < -20.0 and label_of(tab, :plus_z).x.abs() < 0.01
  expect label_of(tab, :plus_x).x < -20.0 and label_of(tab, :plus_y).x > 20.0
}

test "however the model is turned, each axis points at what's mounted on its face" {
  set_time_limit(120s)

  // On a cube, these three cones start equally far out along the three axes.
  var cube = design_of(axis_faces.map(face => {
    Item {
      ..Item(u32(Int(face)), face.label, :antenna),
      spot: Spot { face },
      operates: [:deployed(90)],
    }
  }))

  cube.resize(Body { x: 1000, y: 1000, z: 1000 })
  tab = open_on(cube)
  for (right, down) in [
    (0.0, 0.0), (140.0, 60.0), (150.0, -150.0), (160.0, -140.0), (170.0, 90.0), (150.0, 120.0),
  ] {
    tab.point_at(css("#model"), 0.0, 0.0)
    tab.pointer_down()
    tab.point_at(css("#model"), right, down)
    tab.pointer_up()
    tab.press_in(css("#model"), "left")

    // The squares of three axes of length 1 add up to 2 in any flat view.
    starts = axis_faces.map(face => point_of(tab, css("#fade-{Int(face)}"), "cx", "cy"))
    length = (starts.sum(start => start.length_squared()) / 2.0).sqrt()
    for i, face in axis_faces {
      line = point_of(tab, css(".axes line:nth-of-type({i + 1})"), "x2", "y2")
      expect (line / 22.0 - starts[i] / length).length() < 0.001
      expect (label_of(tab, face) / 34.0 - starts[i] / length).length() < 0.001
    }
  }
}
