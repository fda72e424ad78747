import ../helpers/designs { design_of }
import ../helpers/items { pillar, star_camera, thruster }
import ./body { Body, Face, Spot }
import ./item { Aim }

fn obstructions_among(items: [Item]) -> List<Text> {
  satellite = design_of(items)
  find_obstructions(satellite).map(it => {
    "{it.source.name}, {it.obstacle.label()}, {it.pose.label()}, {it.depth(satellite).to_fixed(2)}"
  })
}

test "an item on one face obstructs a view from another" {
  expect obstructions_among([star_camera, pillar])
    == ["Camera, Pillar, Folded, 14.11", "Camera, Pillar, Deployed 90°, 14.11"]
  expect obstructions_among([Item { ..star_camera, half_angle: 10 }, pillar]).is_empty()
  expect obstructions_among([star_camera]).is_empty() and obstructions_among([]).is_empty()
}

test "a wing is hit only at the angles that bring it into the exhaust" {
  expect obstructions_among([thruster]) == [
    "Thruster, +Y wing, Deployed 45°, 3.64",
    "Thruster, +Y wing, Deployed 90°, 20.00",
    "Thruster, +Y wing, Deployed 135°, 3.64",
  ]
  expect obstructions_among([Item { ..thruster, reach: 130 }]).is_empty()
}

test "exhaust that stops just at a wing's edge doesn't hit it" {
  edge_on = Item { ..thruster, operates: [:deployed(90)] }
  expect obstructions_among([Item { ..edge_on, reach: 140 }]).is_empty()
  expect obstructions_among([Item { ..edge_on, reach: 141 }])
    == ["Thruster, +Y wing, Deployed 90°, 20.00"]
}

test "a cone is checked just where its item operates, even at an angle that isn't listed" {
  expect obstructions_among([
    Item { ..thruster, operates: [:deployed(0), :deployed(135), :deployed(80)] },
  ]) == ["Thruster, +Y wing, Deployed 135°, 3.64", "Thruster, +Y wing, Deployed 80°, 17.84"]
}

test "a folded wing covers what's under it, and a deployed one doesn't" {
  covered = Item {
    ..thruster,
    spot: Spot { face: :minus_y, up: 300 },
    height: 50,
    half_angle: 5,
    operates: [:folded, :deployed(0)],
  }

  expect obstructions_among([covered]) == ["Thruster, −Y wing, Folded, 5.00"]
}

test "the body obstructs a view that skims its own face" {
  skimming = Item { ..star_camera, spot: Spot { face: :plus_z }, operates: [:folded] }
  expect obstructions_among([skimming]) == ["Camera, Body, Folded, 25.00"]
}

test "radiators that are level and edge to edge don't obstruct each other" {
  lower = Item { ..Item(1, "Lower", :radiator), operates: [:folded] }
  upper = Item { ..lower, id: 2, name: "Upper", length: 200, spot: Spot { face: :plus_z, up: 280 } }
  expect obstructions_among([lower, upper]).is_empty()
  expect obstructions_among([lower, Item { ..upper, height: 41 }])
    == ["Lower, Upper, Folded, 50.00"]
}

test "an item that hangs over one end of a long radiator obstructs it" {
  strip = Item { ..Item(1, "Strip", :radiator), width: 1000, length: 100, operates: [:folded] }

  // Its post stands beside the strip, and its head covers the strip's last 100 mm, just above it.
  hood = Item {
    ..Item(2, "Hood", :instrument),
    spot: Spot { face: :plus_z, right: 450, up: 150 },
    width: 100,
    length: 500,
    height: 290,
  }

  expect obstructions_among([strip, hood]) == ["Strip, Hood, Folded, 50.00"]
}

test "a view whose edge runs along its own face only touches the body" {
  // The head is so wide that its rim rests on the face.
  resting = Item {
    ..star_camera,
    spot: Spot { face: each(Face.all), right: 250 },
    aim: Aim { tilt: 45, azimuth: each(0, 90, 180, 270) },
    width: 500,
    height: 100,
    half_angle: 45,
    operates: [:folded],
  }

  expect not obstructions_among([resting]).any(line => line.contains("Body"))
  expect obstructions_among([Item { ..resting, half_angle: 46 }]).has("Camera, Body, Folded, 1.00")
}

// The faces beyond each face's top, right, bottom and left edges, on the unfolded sheet.
table neighbors(face: Face) -> [Face; 4] {
  :plus_x  => [:plus_z, :plus_y, :minus_z, :minus_y]
  :minus_x => [:plus_z, :minus_y, :minus_z, :plus_y]
  :plus_y  => [:plus_z, :minus_x, :minus_z, :plus_x]
  :minus_y => [:plus_z, :plus_x, :minus_z, :minus_x]
  :plus_z  => [:minus_x, :plus_y, :plus_x, :minus_y]
  :minus_z => [:plus_x, :plus_y, :minus_x, :minus_y]
}

fn edge_toward(face: Face, neighbor: Face) -> Int {
  neighbors(face).find(neighbor) else panic("the faces share an edge")
}

fn spot_toward(face: Face, neighbor: Face, distance: Int) -> Spot {
  (right, up) = [(0, 1), (1, 0), (0, -1), (-1, 0)][edge_toward(face, neighbor)]
  Spot { face, right: right * distance, up: up * distance }
}

// The angle at which the source's cone meets the other item, on a body of 1000 by 800 by 1200.
fn angle_between(source: Item, other: Item, half_angle: Int) -> Text {
  var satellite = design_of([Item { ..source, half_angle, operates: [:folded] }, other])
  satellite.resize(Body { x: 1000, y: 800, z: 1200 })
  found = find_obstructions(satellite).first_where(it => it.obstacle.is_item(other.id))
  found.map(it => it.approach(satellite).angle.to_fixed(2)) else "clear"
}

const x_faces = [Face.plus_x, Face.minus_x]
const y_faces = [Face.plus_y, Face.minus_y]
const z_faces = [Face.plus_z, Face.minus_z]

test "an item obstructs a view from each of the four faces next to its own" {
  // The camera stands 100 toward the shared edge and looks across it, and the pillar stands 150
  // toward it. If their faces are a and b from the center, the near edge of the pillar's tip is
  // a − 150 − 100 outside the camera's disc, and b + 600 − 100 − 180 along its axis.
  (from_faces, to_faces, widest_clear, angle) = each(
    (x_faces, y_faces, 19, "19.15"),  // 250 in 720
    (x_faces, z_faces, 15, "15.20"),  // 250 in 920
    (y_faces, x_faces, 10, "10.37"),  // 150 in 820
    (y_faces, z_faces, 9, "9.26"),    // 150 in 920
    (z_faces, x_faces, 23, "23.11"),  // 350 in 820
    (z_faces, y_faces, 25, "25.92"),  // 350 in 720
  )
  (from, to) = (each(from_faces), each(to_faces))
  aim = Aim { tilt: 90, azimuth: 90 * edge_toward(from, to) }
  source = Item { ..star_camera, spot: spot_toward(from, to, 100), aim }
  other = Item { ..pillar, spot: spot_toward(to, from, 150), width: 200, length: 200 }
  expect angle_between(source, other, widest_clear) == "clear"
  expect angle_between(source, other, widest_clear + 1) == angle
}

test "an item that overhangs the body obstructs a view from the opposite face" {
  // The plate's underside is 5 off its face, so its edge is the body's size and 5 outside the
  // camera's disc, and 1500 − 180 along its axis.
  (faces, widest_clear, angle) = each(
    (x_faces, 37, "37.28"),  // 1005 in 1320
    (y_faces, 31, "31.38"),  // 805 in 1320
    (z_faces, 42, "42.39"),  // 1205 in 1320
  )
  side = each(0, 1)
  source = Item { ..star_camera, spot: Spot { face: faces[side] } }
  plate = Item {
    ..pillar,
    spot: Spot { face: faces[1 - side] },
    width: 3000,
    length: 3000,
    height: 100,
  }

  expect angle_between(source, plate, widest_clear) == "clear"
  expect angle_between(source, plate, widest_clear + 1) == angle
}
