// The satellite that the page opens with. It has three obstructions to mend, and no collision: one
// by an item on another face, one by a deployed wing and one by a folded wing.
import ./body { Spot }
import ./design { Design }
import ./item { Aim, Item }
import ./wings { Pose }

pub fn sample_design() -> Design {
  var sample = Design()
  for item in sample_items(sample.poses()) {
    sample.add(item) catch _ { panic("the sample's items are distinct") }
  }

  sample
}

fn sample_items(always: [Pose]) -> List<Item> {
  deployed = always.filter(pose => pose != :folded)
  [
    Item {
      ..Item(1, "Star camera A", :star_camera),
      spot: Spot { face: :plus_x, right: -220, up: 300 },
      aim: Aim { tilt: 65, azimuth: 0 },
      half_angle: 35,
      operates: deployed,
    },
    Item {
      ..Item(2, "Star camera B", :star_camera),
      spot: Spot { face: :plus_x, right: 220, up: -250 },
      aim: Aim { tilt: 30, azimuth: 150 },
      operates: deployed,
    },
    Item {
      ..Item(3, "Downlink dish", :antenna),
      spot: Spot { face: :plus_z, right: -190, up: -240 },
      aim: Aim { tilt: 40, azimuth: 180 },
      width: 520,
      height: 520,
      operates: deployed,
    },
    Item {
      ..Item(4, "Telescope", :instrument),
      spot: Spot { face: :plus_z, right: 250, up: 260 },
      half_angle: 10,
      operates: deployed,
    },
    Item {
      ..Item(5, "Radiator", :radiator),
      spot: Spot { face: :minus_x, up: 100 },
      width: 700,
      length: 500,
      operates: always,
    },
    Item {
      ..Item(6, "Main engine", :thruster),
      spot: Spot { face: :minus_z },
      width: 220,
      height: 280,
      half_angle: 20,
      reach: 900,
      operates: deployed,
    },
    Item {
      ..Item(7, "Trim thruster", :thruster),
      spot: Spot { face: :plus_y, up: 520 },
      aim: Aim { tilt: 14, azimuth: 0 },
      half_angle: 22,
      reach: 1400,
      operates: always,
    },
    Item {
      ..Item(8, "Launch beacon", :antenna),
      spot: Spot { face: :minus_y, right: -150, up: -480 },
      width: 110,
      height: 60,
      half_angle: 40,
      operates: [:folded],
    },
  ]
}
