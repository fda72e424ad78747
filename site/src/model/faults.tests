import ../geometry/drawn { Dice }
import ../geometry/plain { Shape, collision_sliver, cone_sliver, is_right, shared_radius }
import ./body { Body, Face, Spot }
import ./item { Aim, Kind }
import ./plain_satellite { PlainItem, plain_solids }
import ./wings { Wings }

// The items are large for the body, so that many overhang their faces and get in each other's way.
pub fn random_design(edit dice: Dice) -> Design {
  var made = Design()
  for angle in [0, 45, 90] { made.remove_angle(angle) }
  angle = dice.whole(0, 179, 30)
  if angle != 135 {
    made.add_angle(angle)
    made.remove_angle(135)
  }

  made.resize(Body {
    x: dice.whole(200, 1200, 200),
    y: dice.whole(200, 1200, 200),
    z: dice.whole(200, 1200, 200),
  })

  made.set_wings(Wings {
    panels: 1 + dice.below(6),
    panel_width: dice.whole(200, 1200, 200),
    panel_length: dice.whole(200, 1200, 200),
    boom: dice.whole(100, 600, 100),
  })

  for id in 0..3 {
    made.add(Item {
      id: u32(id),
      name: "Item {id}",
      kind: Kind.all[dice.below(6)],
      spot: Spot {
        face: Face.all[dice.below(6)],
        right: dice.whole(-300, 300, 100),
        up: dice.whole(-300, 300, 100),
      },
      aim: Aim { tilt: dice.below(2) * dice.whole(0, 90, 45), azimuth: dice.whole(0, 359, 90) },
      width: dice.whole(100, 600, 100),
      length: dice.whole(100, 600, 100),
      height: dice.whole(100, 600, 100),
      half_angle: dice.whole(5, 85, 20),
      reach: dice.whole(100, 1000, 100),
      operates: made.poses().filter(_ => dice.below(4) > 0),
    })
  }

  made
}

pub fn most_shared(these: [Shape], those: [Shape]) -> F64 {
  these.flat_map(one => those.map(other => shared_radius(one, other))).max()
    else panic("a part has solids")
}

test "a random satellite has just the faults that a plain one has" (seed: u32, is_round: Bool) {
  var dice = Dice(seed, is_round)
  satellite = random_design(edit dice)
  found = find_faults(satellite, Sweep(satellite.body, satellite.wings), [])
  all_parts =
    satellite.items.map(it => Part.equipment(it)) + [:wing(:plus_y), :wing(:minus_y), :body]
  for pose in satellite.poses() {
    for i, source in satellite.items {
      own = PlainItem(satellite.body, source)
      for j, obstacle in all_parts {
        shapes = plain_solids(satellite, obstacle, pose)
        between = found.filter(
          it => (it.source, it.obstacle) == (source, obstacle) and it.phase == :at(pose)
        )
        is_checked = i != j and source.kind != :box and source.operates.has(pose)
        in_cone = if is_checked { most_shared([own.beam], shapes) } else { 0.0 }
        expect is_right(between.any(it => it.problem != :collision), in_cone, cone_sliver)
        overlap = if i < j { most_shared(own.solids, shapes) } else { 0.0 }
        expect is_right(between.any(it => it.problem == :collision), overlap, collision_sliver)
      }
    }
  }
}
