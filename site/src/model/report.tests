import ../geometry/drawn { Dice }
import ../geometry/plain { collision_sliver, is_right, most_shared }
import ../helpers/designs { conflicts_of, design_of, lines_of, random_design }
import ../helpers/items { kept_out, pillar, star_camera, thruster }
import ./body { Face, Spot }
import ./plain_satellite { plain_solids }
import ./wings { Wing }

test "the mounting sheet has each foot and axis in the body's coordinates" {
  expect lines_of(mounting_csv(design_of([star_camera, pillar]))) == [
    "name|face|x_mm|y_mm|z_mm|axis_x|axis_y|axis_z|half_angle_deg",
    "Camera|+Z|400.0|0.0|600.0|1.0000|0.0000|0.0000|25",
    "Pillar|+X|500.0|0.0|400.0|1.0000|0.0000|0.0000|",
  ]
}

test "each row of the conflict sheet names both parts and a wing position" {
  edge_on = Item { ..thruster, operates: [:deployed(90)] }
  expect lines_of(conflicts_csv(conflicts_of(design_of([star_camera, pillar, edge_on])))) == [
    "item|problem|obstacle|wing_position|depth_deg",
    "Camera|view blocked by|Pillar|Folded|14.114",
    "Camera|view blocked by|Pillar|Deployed 90°|14.114",
    "Thruster|exhaust hits|+Y wing|Deployed 90°|20.000",
  ]
}

test "a collision has a row with no depth, and an awkward name stays in its own cell" {
  name: item.Name = each(`Dish, 12"`, "=A1", "-Y horn", "007")
  rows = lines_of(conflicts_csv(conflicts_of(design_of([pillar, Item { ..pillar, id: 9, name }]))))
  expect rows[1..]
    == ["Folded", "Deployed 0°", "Deployed 45°", "Deployed 90°", "Deployed 135°"].map(
      position => "Pillar|collides with|{name}|{position}|"
    )
}

test "the keep-out sheet leaves out a box, and keeps an awkward name in its own cell" {
  name: item.Name = each(`Dish, 12"`, "=A1", "007")
  keep_outs = kept_out([(170, 10)])
  satellite = design_of([pillar, Item { ..star_camera, name }].map(it => Item {
    ..it,
    way: :whole_turn,
    keep_outs,
  }))

  expect lines_of(keep_outs_csv(satellite))
    == ["item|from_deg|to_deg", "{name}|0|10", "{name}|170|179"]
}

// The first and last degrees of each run that the conflict sheet has for this item and this wing.
fn runs_in(sheet: [Text], name: Str, wing: Wing) -> List<(Int, Int)> {
  sheet.filter_map(line => {
    run = try line.strip_prefix("{name}|collides with|{wing.face.label} wing|Turning ")
    ends = run.replace("°|", "").split_text("° to ").map(end => end.to_int() else panic("a number"))
    (ends[0], ends[ends.size - 1])
  })
}

test "the sheet's runs are just the whole degrees at which a plain wing strikes a plain item" (
  seed: u32,
  is_round: Bool,
) {
  set_time_limit(120s)
  var dice = Dice(seed, is_round)
  var satellite = random_design(edit dice)

  // One item is made slim and put on a wing's face, where it's apt to be struck now and then.
  slim = satellite.items[0]
  satellite.update(Item {
    ..slim,
    spot: Spot { ..slim.spot, face: [Face.plus_y, Face.minus_y][dice.below(2)] },
    width: dice.whole(20, 100, 20),
    length: dice.whole(20, 100, 20),
  })

  sheet = lines_of(conflicts_csv(conflicts_of(satellite)))
  for it in satellite.items {
    own = plain_solids(satellite, :equipment(it), :folded)
    for wing in Wing.all {
      runs = runs_in(sheet, it.name, wing)
      for i in 1..runs.size { expect runs[i - 1].1 + 1 < runs[i].0 }
      for angle in 0..180 {
        shared = most_shared(own, plain_solids(satellite, :wing(wing), :deployed(angle)))
        expect is_right(runs.any(run => run.0 <= angle <= run.1), shared, collision_sliver)
      }
    }
  }
}
