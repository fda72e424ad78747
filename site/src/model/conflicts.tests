import ../helpers/designs { conflicts_of, design_of }
import ../helpers/items { pillar, star_camera, thruster }
import ./body { Spot }

fn sentences_for(items: [Item]) -> List<Text> {
  conflicts_of(design_of(items))
    .map(it => "{it.sentence()}: {it.cases.map(case => case.phase.label()).join(", ")}")
}

test "a pair's wing positions are gathered into one conflict" {
  expect sentences_for([thruster, star_camera, pillar]) == [
    "Camera view blocked by Pillar: Folded, Deployed 90°",
    "Thruster exhaust hits +Y wing: Deployed 45°, Deployed 90°, Deployed 135°",
  ]
}

test "only a low item fits under a folded wing" {
  low = Item { ..pillar, spot: Spot { face: :minus_y, up: 250 }, height: 80 }
  expect sentences_for([low]).is_empty()
  expect sentences_for([Item { ..low, height: 81 }]) == ["Pillar collides with −Y wing: Folded"]
}

test "two items in one place collide once, and side by side they don't" {
  twin = Item { ..pillar, id: 9, name: "Twin" }
  expect sentences_for([pillar, twin])
    == ["Pillar collides with Twin: Folded, Deployed 0°, Deployed 45°, Deployed 90°, Deployed 135°"]
  expect sentences_for([pillar, Item { ..twin, spot: Spot { ..pillar.spot, right: 260 } }])
    .is_empty()
}

test "a cone is off, clear or blocked in each position" {
  part_time = thruster.with_operating(:deployed(90), false)
  satellite = design_of([star_camera, pillar, part_time])
  expect satellite.poses().map(pose => status_of(conflicts_of(satellite), part_time, pose))
    == [:clear, :clear, :blocked, :off, :blocked]
}

expect depth_text(0.01) == "<0.1°" and depth_text(3.64) == "3.6°"

test "a collision doesn't make a cone blocked, and nor does being in another's cone" {
  tall = Item { ..Item(1, "Tall", :instrument), operates: [:folded] }
  low = Item { ..Item(2, "Low", :radiator), operates: [:folded] }
  found = conflicts_of(design_of([tall, low]))
  expect found.map(it => it.sentence()) == ["Tall collides with Low", "Low view blocked by Tall"]
  expect [tall, low].map(it => status_of(found, it, :folded)) == [:clear, :blocked]
  expect (count_in(found, :folded), count_in(found, :deployed(0))) == (2, 1)
}
