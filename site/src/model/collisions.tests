import ../helpers/designs { design_of }
import ./body { Spot }

fn collisions_among(items: [Item]) -> List<Text> {
  find_collisions(design_of(items))
    .map(it => "{it.item.name}, {it.other.label()}, {it.pose.label()}")
}

test "a tall item is struck by a deployed wing only at the angle that turns it that way" {
  // It reaches 900 along Y, and the panels start at 800. At 45° they lie along the line z = −x.
  tower = Item {
    ..Item(1, "Tower", :box),
    spot: Spot { face: :plus_y, right: 250, up: 250 },
    height: 400,
  }

  expect collisions_among([tower]) == ["Tower, +Y wing, Folded", "Tower, +Y wing, Deployed 45°"]
  expect collisions_among([Item { ..tower, height: 300 }]) == ["Tower, +Y wing, Folded"]
}

test "items on different faces collide where they overhang the edge between them" {
  roof = Item { ..Item(1, "Roof", :box), length: 1200 }
  wall = Item { ..Item(2, "Wall", :box), spot: Spot { face: :plus_x }, length: 1400 }
  expect collisions_among([roof, wall])
    == Design().poses().map(pose => "Roof, Wall, {pose.label()}")
  expect collisions_among([roof, Item { ..wall, length: 1200 }]).is_empty()
}
