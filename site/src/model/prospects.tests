import random
import ./findings { find_all }
import ./sample { sample_design }
import ./conflicts

test "an item is called clear just when moving it there would leave it out of every finding" (
  seed: u32,
  face: Face,
) {
  var satellite = sample_design(), rng = random.new(seed)
  tried = satellite.items[rng.below(8)]
  spot = Spot { face, right: rng.below(1000) - 500, up: rng.below(1200) - 600 }
  aim = Aim { tilt: rng.below(91), azimuth: rng.below(360) }
  is_clear = Prospects(satellite, tried).is_clear(spot, aim)

  satellite.update(Item { ..tried, spot, aim })
  expect is_clear
    == not find_all(satellite).any(it => it.source.id == tried.id or it.obstacle.is_item(tried.id))
}

test "a new item makes no conflict while there's room for it" {
  var satellite = Design()
  for kind in Kind.all { satellite.add(new_item(satellite, kind)) }
  expect find_all(satellite).is_empty()
}

test "an item isn't called clear if it's blocked at an angle that only it has" {
  jet = Item { ..conflicts.thruster, operates: [:deployed(80)] }
  expect not Prospects(Design(), jet).is_clear(jet.spot, jet.aim)
}
