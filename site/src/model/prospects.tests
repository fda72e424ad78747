import random
import ./findings { findings_of }
import ./sample { sample_design }
import ./conflicts
import ./design { design_of }
import ./strikes { mast }
import ./wings { Wings }

test "an item is called clear just when moving it there would leave it out of every finding" (
  seed: u32,
  face: Face,
) {
  var satellite = sample_design(), rng = random.new(seed)
  tried = satellite.items[rng.below(8)]
  spot = Spot { face, right: rng.below(1000) - 500, up: rng.below(1200) - 600 }
  aim = Aim { tilt: rng.below(91), azimuth: rng.below(360) }
  is_clear = Prospects(satellite, tried).is_clear(spot, aim)

  satellite.update(Item { ..tried, spot, aim })
  expect is_clear == not findings_of(satellite)
    .any(it => it.source.id == tried.id or it.obstacle.is_item(tried.id))
}

test "a new item makes no conflict while there's room for it" {
  var satellite = Design()
  for kind in Kind.all { satellite.add(new_item(satellite, kind)) }
  expect findings_of(satellite).is_empty()
}

test "an item isn't called clear if it's blocked at an angle that only it has" {
  jet = Item { ..conflicts.thruster, operates: [:deployed(80)] }
  expect not Prospects(Design(), jet).is_clear(jet.spot, jet.aim)
}

test "a mast by a wing is called clear just where that wing never strikes it" (seed: u32) {
  var rng = random.new(seed)
  face = each(Face.plus_y, Face.minus_y)
  spot = Spot { face, right: rng.below(600) - 300, up: 411 + rng.below(60) }
  aim = Aim { tilt: rng.below(20), azimuth: rng.below(360) }
  expect Prospects(Design(), mast).is_clear(spot, aim)
    == findings_of(design_of([Item { ..mast, spot, aim }])).is_empty()
}

test "a new item that has to go on a wing's face is put out of that wing's way" {
  var satellite = Design()
  for angle in [45, 90, 135] { satellite.remove_angle(angle) }
  satellite.set_wings(Wings { panels: 1, panel_width: 800, panel_length: 100, boom: 100 })
  for id, face in [Face.plus_x, Face.minus_x, Face.plus_z, Face.minus_z] {
    (width, length) = satellite.body.face_size(face)
    satellite.add(Item { ..Item(u32(id), face.label, :box), spot: Spot { face }, width, length })
  }

  added = new_item(satellite, :box)
  satellite.add(added)
  expect added.spot.face == :plus_y and findings_of(satellite).is_empty()
}
