import ../helpers/designs { conflicts_of, design_of }
import ../helpers/items { mast }
import ./body { Face, Spot }

fn collisions_found(item: Item) -> Text {
  conflicts_of(design_of([item]))
    .map(it => "{it.obstacle.label()}: {it.cases.map(case => case.phase.label()).join(", ")}")
    .join(". ")
}

fn mast_at(face: Face, right: Int, up: Int) -> Text {
  collisions_found(Item { ..mast, spot: Spot { face, right, up } })
}

test mast_at {
  :plus_y, 170, 410  => "+Y wing: Turning 65° to 70°"
  :minus_y, 170, 410 => "−Y wing: Turning 110° to 115°"
  :plus_y, 440, 0    => "+Y wing: Folded, Deployed 0°, Turning 0° to 2°, Turning 178° to 179°"
  :plus_y, 170, 440  => ""
}

test "an item on the wing's axis is struck all the way round" {
  expect mast_at(:plus_y, 0, 0)
    == "+Y wing: Folded, Deployed 0°, Deployed 45°, Deployed 90°, Deployed 135°, Turning 0° to 179°"
}

test "an item that only touches the turning panel isn't struck" {
  expect collisions_found(Item { ..mast, height: 300 }) == ""
  expect collisions_found(Item { ..mast, height: 301 }) == "+Y wing: Turning 65° to 70°"
}

// The boom is 50 square, so its corners reach 35.4 from the axis, and the item's side is 34 from
// it.
test "the boom's corners strike an item that its sides miss" {
  expect collisions_found(Item { ..mast, spot: Spot { face: :plus_y, right: 44 }, height: 50 })
    == "+Y wing: Deployed 45°, Deployed 135°, Turning 30° to 60°, Turning 120° to 150°"
}
