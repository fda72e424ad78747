const bus = Body { x: 1000, y: 800, z: 1200 }
const wings = Wings { panels: 2, panel_width: 600, panel_length: 900, boom: 300 }

fn is_in_panel(wing: Wing, pose: Pose, x: F64, y: F64, z: F64) -> Bool {
  wings.panel_solids(bus, wing, pose).any(panel => panel.contains(vec3(x, y, z)))
}

test "a folded wing is a stack that stands off its face" {
  expect is_in_panel(:plus_y, :folded, 299.0, each(481.0, 519.0), 449.0)
  expect is_in_panel(:minus_y, :folded, 299.0, -481.0, 449.0)
  expect not is_in_panel(:plus_y, :folded, 0.0, each(479.0, 521.0), 0.0)
  expect not is_in_panel(:plus_y, :folded, 301.0, 490.0, 0.0)
}

test "a deployed wing runs from the end of its boom" {
  expect is_in_panel(:plus_y, :deployed(0), 299.0, each(701.0, 2499.0), 0.0)
  expect not is_in_panel(:plus_y, :deployed(0), 0.0, each(699.0, 2501.0), 0.0)
  expect not is_in_panel(:plus_y, :deployed(0), 0.0, 1000.0, 11.0)
  expect wings.boom_solid(bus, :plus_y, :deployed(0)).contains(vec3(0.0, 699.0, 0.0))
  expect not wings.boom_solid(bus, :plus_y, :folded).contains(vec3(0.0, 481.0, 0.0))
}

test "both wings turn the same way, from +Z toward +X" {
  (wing, y) = each((Wing.plus_y, 1000.0), (Wing.minus_y, -1000.0))
  expect is_in_panel(wing, :deployed(45), 200.0, y, -200.0)
  expect not is_in_panel(wing, :deployed(45), 200.0, y, 200.0)
  expect is_in_panel(wing, :deployed(90), 0.0, y, 299.0)
}

test "a wing's turning space holds it at every angle" (hull: Body, sizes: Wings, angle: WingAngle) {
  wing = each(Wing.all)
  space = sizes.turning_space(hull, wing)
  for piece in sizes.solids(hull, wing, :deployed(angle)) {
    expect space.any(held => piece.corners.all(corner => held.contains(corner)))
  }
}
