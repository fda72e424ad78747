// The body here is 1000 by 1000 by 1200. Each deployed wing is 900 wide and 20 thick, and runs from
// 800 to 2400 along Y.
import ./body { Face, Spot }
import ./design { design_of }
import ./item { Aim }

// It lies on the top face and looks along +X, from a disc of radius 70 at (580, 0, 670).
pub const camera = Item {
  ..Item(1, "Camera", :star_camera),
  spot: Spot { face: :plus_z, up: -400 },
  aim: Aim { tilt: 90, azimuth: 180 },
  operates: [:folded, :deployed(90)],
}

// It stands on the front face, and its tip's upper edge goes through (1100, 0, 500). That's 520
// along the camera's axis and 100 outside its disc, which is 10.89°.
pub const mast = Item {
  ..Item(2, "Mast", :box),
  spot: Spot { face: :plus_x, up: 400 },
  height: 600,
}

// It fires along +Y from a disc of radius 50 at (0, 660, 500). At the end of its reach, the wing is
// 440 outside that disc at 0°, 293.6 at 45° and 135°, and just meets it at 90°.
pub const thruster = Item {
  ..Item(3, "Jet", :thruster),
  spot: Spot { face: :plus_y, up: 500 },
  half_angle: 20,
  reach: 1000,
  operates: [:folded, :deployed(0), :deployed(45), :deployed(90), :deployed(135)],
}

fn report(items: [Item]) -> List<Text> {
  satellite = design_of(items)
  find_conflicts(satellite).map(it => {
    "{it.source.name}, {it.obstacle.label()}, {it.pose.label()}, {it.depth(satellite).to_fixed(2)}"
  })
}

test "an item on one face obstructs a view from another" {
  expect report([camera, mast])
    == ["Camera, Mast, Folded, 14.11", "Camera, Mast, Deployed 90°, 14.11"]
  expect report([Item { ..camera, half_angle: 10 }, mast]).is_empty()
  expect report([camera]).is_empty() and report([]).is_empty()
}

test "a wing is hit only at the angles that bring it into the exhaust" {
  expect report([thruster]) == [
    "Jet, +Y wing, Deployed 45°, 3.64",
    "Jet, +Y wing, Deployed 90°, 20.00",
    "Jet, +Y wing, Deployed 135°, 3.64",
  ]
  expect report([Item { ..thruster, reach: 130 }]).is_empty()
}

test "exhaust that stops just at a wing's edge doesn't hit it" {
  edge_on = Item { ..thruster, operates: [:deployed(90)] }
  expect report([Item { ..edge_on, reach: 140 }]).is_empty()
  expect report([Item { ..edge_on, reach: 141 }]) == ["Jet, +Y wing, Deployed 90°, 20.00"]
}

test "a cone isn't checked where its item doesn't operate" {
  expect report([Item { ..thruster, operates: [:deployed(0), :deployed(135), :deployed(80)] }])
    == ["Jet, +Y wing, Deployed 135°, 3.64"]
}

test "a folded wing covers what's under it, and a deployed one doesn't" {
  covered = Item {
    ..thruster,
    spot: Spot { face: :minus_y, up: 300 },
    height: 50,
    half_angle: 5,
    operates: [:folded, :deployed(0)],
  }

  expect report([covered]) == ["Jet, −Y wing, Folded, 5.00"]
}

test "the body obstructs a view that skims its own face" {
  skimming = Item { ..camera, spot: Spot { face: :plus_z }, operates: [:folded] }
  expect report([skimming]) == ["Camera, Body, Folded, 25.00"]
}

test "radiators that are level and edge to edge don't obstruct each other" {
  lower = Item { ..Item(1, "Lower", :radiator), operates: [:folded] }
  upper = Item { ..lower, id: 2, name: "Upper", length: 200, spot: Spot { face: :plus_z, up: 280 } }
  expect report([lower, upper]).is_empty()
  expect report([lower, Item { ..upper, height: 41 }]) == ["Lower, Upper, Folded, 50.00"]
}

test "a view whose edge runs along its own face only touches the body" {
  // The head is so wide that its rim rests on the face.
  resting = Item {
    ..camera,
    spot: Spot { face: each(Face.all), right: 250 },
    aim: Aim { tilt: 45, azimuth: each(0, 90, 180, 270) },
    width: 500,
    height: 100,
    half_angle: 45,
    operates: [:folded],
  }

  expect not report([resting]).any(line => line.contains("Body"))
  expect report([Item { ..resting, half_angle: 46 }]).has("Camera, Body, Folded, 1.00")
}
