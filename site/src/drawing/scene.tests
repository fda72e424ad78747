import ../model/body { Body }
import ../model/conflicts { mast, thruster }
import ../model/design { design_of }
import ../model/findings { findings_of }
import ./camera { Camera }

fn scene_of(items: [Item], pose: Pose) -> Scene {
  Scene(design_of(items), pose, findings_of(design_of(items)))
}

test "a cone is drawn only where it operates, from its aperture to what it meets" {
  // From −Y, X runs to the right.
  side = Camera { yaw: -90.0, pitch: 0.0 }.lens(1.0)
  expect scene_of([conflicts.camera, mast], :deployed(0)).glows(side).is_empty()
  [glow] = scene_of([conflicts.camera, mast], :folded).glows(side) else panic("one cone")
  expect path_of([glow.start] + glow.hits) == "M580 -670L1100 -500Z"
}

test "only the part that's hit is scorched" {
  (pose, expected) = each((Pose.deployed(90), "+Y wing"), (Pose.deployed(0), ""))
  scorched = scene_of([thruster], pose).tiles(Camera {}.lens(1.0)).filter(tile => tile.scorch != "")
  expect scorched.all(tile => tile.owner.label() == expected)
  expect scorched.is_empty() == expected.is_empty()
}

test "any satellite can be checked and drawn" (
  bus: Body,
  wing: wings.Wings,
  one: Item,
  other: Item,
) {
  var satellite = design_of([
    Item { ..one, id: 1, name: "One", operates: [:folded, :deployed(45)] },
    Item { ..other, id: 2, name: "Other" },
  ])
  satellite.resize(bus)
  satellite.set_wings(wing)
  found = findings_of(satellite)
  expect found.all(it => it.cases.all(case => 0.0 < (case.depth else 1.0) <= 85.0))

  (shown, lens) = (Scene(satellite, :deployed(45), found), Camera {}.lens(1.0))
  expect shown.tiles(lens).all(tile => not (tile.outline + tile.scorch).contains("{F64.nan()}"))
  expect shown.glows(lens).all(glow => glow.spread.is_finite())
}
