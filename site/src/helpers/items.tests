// The items that several tests share. Each is placed on the empty design, whose body is 1000 by
// 1000 by 1200. Each of its deployed wings is 900 wide and 20 thick, and runs from 800 to 2400
// along Y.
import ../model/body { Spot }
import ../model/degrees { span }
import ../model/design { Design }
import ../model/item { Aim, Item }
import ../model/keep_outs { KeepOuts }

// It lies on the top face and looks along +X, from a disc of radius 70 at (580, 0, 670).
pub const star_camera = Item {
  ..Item(1, "Camera", :star_camera),
  spot: Spot { face: :plus_z, up: -400 },
  aim: Aim { tilt: 90, azimuth: 180 },
  operates: [:folded, :deployed(90)],
}

// It stands on the front face, and its tip's upper edge goes through (1100, 0, 500). That's 520
// along the camera's axis and 100 outside its disc, which is 10.89°.
pub const pillar = Item {
  ..Item(2, "Pillar", :box),
  spot: Spot { face: :plus_x, up: 400 },
  height: 600,
}

// It fires along +Y from a disc of radius 50 at (0, 660, 500). At the end of its reach, the wing is
// 440 outside that disc at 0°, 293.6 at 45° and 135°, and just meets it at 90°.
pub const thruster = Item {
  ..Item(3, "Thruster", :thruster),
  spot: Spot { face: :plus_y, up: 500 },
  half_angle: 20,
  reach: 1000,
  operates: [:folded, :deployed(0), :deployed(45), :deployed(90), :deployed(135)],
}

// It fires along +Y from the front face, where the wing's edge comes round between 135° and 0°.
pub const jet = Item {
  ..Item(1, "Jet", :thruster),
  spot: Spot { face: :plus_x, right: 400, up: 250 },
  aim: Aim { tilt: 90, azimuth: 90 },
  half_angle: 5,
  operates: Design().poses(),
  way: :whole_turn,
}

// It stands on the +Y face, where the wing collides with it from 65° to 70° and at no listed angle.
pub const mast = Item {
  ..Item(7, "Mast", :box),
  spot: Spot { face: :plus_y, right: 170, up: 410 },
  width: 20,
  length: 20,
  height: 600,
}

// An item's keep-outs, from each one's From and To.
pub fn kept_out(spans: [(Int, Int)]) -> KeepOuts {
  var kept = KeepOuts()
  for (from, to) in spans {
    kept = kept.plus(span(from, to)) else panic("a degree is left")
  }

  kept
}
