import ../model/conflicts { mast, thruster }
import ../model/design { design_of }
import ../model/findings { find_all }
import ./camera { Camera }

fn scene_of(items: [Item], pose: Pose) -> Scene {
  Scene(design_of(items), pose, find_all(design_of(items)))
}

test "a cone is drawn only where it operates, from its aperture to what it meets" {
  // From −Y, X runs to the right.
  side = Camera { yaw: -90.0, pitch: 0.0 }.lens(1.0)
  expect scene_of([conflicts.camera, mast], :deployed(0)).glows(side).is_empty()
  [glow] = scene_of([conflicts.camera, mast], :folded).glows(side) else panic("one cone")
  expect path_of([glow.start] + glow.hits) == "M580 -670L1100 -500Z"
}

test "only the part that's hit is scorched" {
  (pose, expected) = each((Pose.deployed(90), "+Y wing"), (Pose.deployed(0), ""))
  scorched = scene_of([thruster], pose).tiles(Camera {}.lens(1.0)).filter(tile => tile.scorch != "")
  expect scorched.all(tile => tile.owner.label() == expected)
  expect scorched.is_empty() == expected.is_empty()
}
