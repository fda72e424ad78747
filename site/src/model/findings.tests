import ./body { Spot }
import ./conflicts { camera, mast, thruster }
import ./design { design_of }
import ./scans { scans_of }

pub fn findings_of(satellite: Design) -> List<Finding> {
  swept = Sweep(satellite.body, satellite.wings)
  find_all(satellite, swept, scans_of(satellite, swept, []))
}

fn summary(items: [Item]) -> List<Text> {
  findings_of(design_of(items))
    .map(it => "{it.sentence()}: {it.cases.map(case => case.phase.label()).join(", ")}")
}

test "a pair's wing positions are gathered into one finding" {
  expect summary([thruster, camera, mast]) == [
    "Camera view blocked by Mast: Folded, Deployed 90°",
    "Jet exhaust hits +Y wing: Deployed 45°, Deployed 90°, Deployed 135°",
  ]
}

test "only a low item fits under a folded wing" {
  low = Item { ..mast, spot: Spot { face: :minus_y, up: 250 }, height: 80 }
  expect summary([low]).is_empty()
  expect summary([Item { ..low, height: 81 }]) == ["Mast collides with −Y wing: Folded"]
}

test "two items in one place collide once, and side by side they don't" {
  twin = Item { ..mast, id: 9, name: "Twin" }
  expect summary([mast, twin])
    == ["Mast collides with Twin: Folded, Deployed 0°, Deployed 45°, Deployed 90°, Deployed 135°"]
  expect summary([mast, Item { ..twin, spot: Spot { ..mast.spot, right: 260 } }]).is_empty()
}

test "a cone is off, clear or blocked in each position" {
  jet = thruster.with_operating(:deployed(90), false)
  satellite = design_of([camera, mast, jet])
  expect satellite.poses().map(pose => status_of(findings_of(satellite), jet, pose))
    == [:clear, :clear, :blocked, :off, :blocked]
}

expect depth_text(0.01) == "<0.1°" and depth_text(3.64) == "3.6°"

test "a collision doesn't make a cone blocked, and nor does being in another's cone" {
  tall = Item { ..Item(1, "Tall", :instrument), operates: [:folded] }
  low = Item { ..Item(2, "Low", :radiator), operates: [:folded] }
  found = findings_of(design_of([tall, low]))
  expect found.map(it => it.sentence()) == ["Tall collides with Low", "Low view blocked by Tall"]
  expect [tall, low].map(it => status_of(found, it, :folded)) == [:clear, :blocked]
  expect (count_in(found, :folded), count_in(found, :deployed(0))) == (2, 1)
}
