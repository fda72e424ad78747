import random
import ../helpers/designs { conflicts_of, design_of }
import ../helpers/items { jet, kept_out, mast, thruster }
import ./sample { sample_design }
import ./wings { Wings }

test "an item is called clear just when moving it there would leave it out of every conflict" (
  seed: u32,
  face: Face,
) {
  var satellite = sample_design(), rng = random.new(seed)
  tried = satellite.items[rng.below(8)]
  spot = Spot { face, right: rng.below(1000) - 500, up: rng.below(1200) - 600 }
  aim = Aim { tilt: rng.below(91), azimuth: rng.below(360) }
  is_clear = Prospects(satellite, tried).is_clear(spot, aim)

  satellite.update(Item { ..tried, spot, aim })
  expect is_clear == not conflicts_of(satellite)
    .any(it => it.source.id == tried.id or it.obstacle.is_item(tried.id))
}

test "a new item makes no conflict while there's room for it" {
  var satellite = Design()
  for kind in Kind.all { satellite.add(new_item(satellite, kind)) }
  expect conflicts_of(satellite).is_empty()
}

test "an item isn't called clear if it's blocked at an angle that only it has" {
  odd = Item { ..thruster, operates: [:deployed(80)] }
  expect not Prospects(Design(), odd).is_clear(odd.spot, odd.aim)
}

test "a mast by a wing is called clear just where that wing never strikes it" (seed: u32) {
  var rng = random.new(seed)
  face = each(Face.plus_y, Face.minus_y)
  spot = Spot { face, right: rng.below(600) - 300, up: 411 + rng.below(60) }
  aim = Aim { tilt: rng.below(20), azimuth: rng.below(360) }
  expect Prospects(Design(), mast).is_clear(spot, aim)
    == conflicts_of(design_of([Item { ..mast, spot, aim }])).is_empty()
}

// Only 0° is listed, and boxes cover every face but the wings' own.
fn with_only_wing_faces(boom: Int) -> Design {
  var satellite = Design()
  for angle in [45, 90, 135] { satellite.remove_angle(angle) }
  satellite.set_wings(Wings { panels: 1, panel_width: 800, panel_length: 100, boom })
  for id, face in [Face.plus_x, Face.minus_x, Face.plus_z, Face.minus_z] {
    (width, length) = satellite.body.face_size(face)
    satellite.add(Item { ..Item(u32(id), face.label, :box), spot: Spot { face }, width, length })
  }

  satellite
}

test "a new item that has to go on a wing's face is put out of that wing's way" {
  var satellite = with_only_wing_faces(100)
  added = new_item(satellite, :box)
  satellite.add(added)
  expect added.spot.face == :plus_y and conflicts_of(satellite).is_empty()
}

test "an item that's blocked at any one degree of the turn isn't called clear" {
  set_time_limit(120s)
  for angle in 0..180 {
    only_then = Item { ..jet, keep_outs: kept_out([((angle + 1) % 180, (angle + 179) % 180)]) }
    expect Prospects(Design(), only_then).is_clear(jet.spot, jet.aim) == not (138 <= angle <= 173)
  }
}

test "a narrow cone by a turning wing is called clear just when it has no conflict" (seed: u32) {
  set_time_limit(120s)
  var satellite = Design(), rng = random.new(seed)
  for angle in [45, 90, 135] { satellite.remove_angle(angle) }
  satellite.set_wings(Wings {
    panels: 1 + rng.below(6),
    panel_width: 100 + rng.below(1000),
    panel_length: 100 + rng.below(700),
    boom: 100 + rng.below(600),
  })

  from = rng.below(180)
  tried = Item {
    ..jet,
    spot: Spot {
      face: each(Face.plus_y, Face.minus_y),
      right: rng.below(900) - 450,
      up: rng.below(900) - 450,
    },
    aim: Aim { tilt: rng.below(2) * rng.below(91), azimuth: rng.below(360) },
    width: 20,
    height: 20,
    half_angle: 1 + rng.below(5),
    operates: [],
    keep_outs: kept_out([(from, (from + rng.below(120)) % 180)]),
  }

  is_clear = Prospects(satellite, tried).is_clear(tried.spot, tried.aim)
  satellite.add(tried)
  expect is_clear == conflicts_of(satellite).is_empty()
}

test "a new item is put where its cone is clear between the listed angles too" {
  var satellite = with_only_wing_faces(300)
  added = new_item(satellite, :thruster)
  expect (added.way, added.keep_outs.runs.size, added.spot.face) == (:whole_turn, 0, :plus_y)

  // At the ticked angles alone, a spot nearer the middle would have done.
  ticked = Prospects(satellite, Item { ..added, way: :ticked }).clear_spots(:plus_y)
  expect ticked.any(spot => crowding(satellite, spot) < crowding(satellite, added.spot))
  satellite.add(added)
  expect conflicts_of(satellite).is_empty()
}
