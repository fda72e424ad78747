import json
import vectors { vec3 }
import ../geometry/solid { Solid, Vector }
import ../helpers/designs { conflicts_of, design_of }
import ../helpers/items { jet, kept_out }
import ./mount { Mount, cone_of }
import ./wings { Wing }

fn seen_in(axis: Axis, point: Vector) -> Vector {
  match axis {
    :x => vec3(-point.x, point.y, point.z)
    :y => vec3(point.x, -point.y, point.z)
    :z => vec3(point.x, point.y, -point.z)
  }
}

fn is_mirrored(axis: Axis, point: Vector, image: Vector) -> Bool {
  (seen_in(axis, point) - image).length() < 1e-9
}

test "the foot and the axis change just one sign, on every face and at every azimuth" {
  (axis, face) = (each(Axis.all), each(Face.all))
  bus = Body { x: 1001, y: 800, z: 1200 }
  spot = Spot { face, right: 120, up: -70 }
  expect is_mirrored(axis, bus.point_at(spot), bus.point_at(axis.mirror_spot(spot)))
  for azimuth in 0..360 {
    it = Item { ..Item(1, "A", :radiator), spot, aim: Aim { tilt: 1 + azimuth % 90, azimuth } }
    image = Item { ..it, spot: axis.mirror_spot(spot), aim: axis.mirror_aim(face, it.aim) }
    expect is_mirrored(axis, Mount(bus, it).aperture.out, Mount(bus, image).aperture.out)
  }
}

// Whether the second solids have the mirrored corners of the first.
fn are_mirrored(axis: Axis, solids: [Solid], images: [Solid]) -> Bool {
  for i, solid in solids {
    for corner in solid.corners {
      if not images[i].corners.any(it => is_mirrored(axis, corner, it)) { return false }
    }
  }

  solids.size == images.size
}

test "any item's image has the mirrored post, head and cone" (bus: Body, any_item: Item) {
  (axis, face) = (each(Axis.all), each(Face.all))
  it = Item { ..any_item, spot: Spot { ..any_item.spot, face } }
  image = axis.mirror_item(it)
  expect are_mirrored(axis, Mount(bus, it).solids(), Mount(bus, image).solids())

  (beam, mirrored) = (cone_of(bus, it), cone_of(bus, image))
  expect is_mirrored(axis, beam.frame.origin, mirrored.frame.origin)
  expect is_mirrored(axis, beam.frame.out, mirrored.frame.out)
  expect (mirrored.half_angle, mirrored.reach) == (beam.half_angle, beam.reach)
}

test "at the mirrored angle, the wings are where the mirror puts them" {
  (axis, wing, empty) = (each(Axis.all), each(Wing.all), Design())
  image = Wing.all.first_where(it => it.face == axis.mirror_face(wing.face)) else panic("a wing")
  for angle in 0..180 {
    expect are_mirrored(
      axis,
      empty.wings.solids(empty.body, wing, :deployed(angle)),
      empty.wings.solids(empty.body, image, :deployed(axis.mirror_angle(angle))),
    )
  }
}

fn mirrored_keep_outs(axis: Axis, spans: [(Int, Int)]) -> Text {
  axis.mirror_keep_outs(kept_out(spans)).runs.map(run => run.label()).join(", ")
}

test mirrored_keep_outs {
  :x, []                   => ""
  :z, [(140, 150)]         => "30° to 40°"
  :y, [(140, 150)]         => "140° to 150°"
  :x, [(128, 3)]           => "0° to 52°, 177° to 179°"
  :x, [(0, 0), (90, 90)]   => "0°, 90°"
  :z, [(0, 10)]            => "0°, 170° to 179°"
  :z, [(0, 0), (170, 179)] => "0° to 10°"
  :x, [(1, 179)]           => "1° to 179°"
  :x, [(0, 178)]           => "0°, 2° to 179°"
}

fn mirrored_ticks(axis: Axis, ticks: [Pose]) -> Text {
  axis.mirror_ticks(ticks).map(pose => pose.label()).join(", ")
}

test mirrored_ticks {
  :x, []                        => ""
  :x, [:deployed(135), :folded] => "Folded, Deployed 45°"
  :y, [:deployed(135), :folded] => "Folded, Deployed 135°"
  :z, [:deployed(0), :deployed(1), :deployed(30)] => "Deployed 0°, Deployed 150°, Deployed 179°"
}

test "an image is refused at its original's foot, though it would point another way" {
  var design = design_of([Item { ..jet, spot: Spot { face: :plus_x, up: 250 } }])
  expect add_mirror_image(edit design, copy design.items[0], :y) fails Refusal.same_foot
  expect design.items.size == 1
}

test "the image of an item that a file has overhanging its face isn't moved in" {
  text = json.encode(design_of([jet])).replace(`"right":400`, `"right":500`)
  var design = json.decode<Design>(text)
  _ = add_mirror_image(edit design, copy design.items[0], :y)
  expect design.items.map(it => it.spot.right) == [500, -500]
}

test "an image is checked at a mirrored angle that isn't listed, and no other item is" {
  var design = design_of([Item { ..jet, way: :ticked, operates: [:deployed(0)] }])
  design.add_angle(150)
  before = copy design
  _ = add_mirror_image(edit design, before.items[0], :z)
  expect design.angles == before.angles and design.items[0] == before.items[0]
  expect conflicts_of(design).flat_map(it => it.cases.map(case => {
    "{it.source.name}, {it.obstacle.label()}, {case.phase.label()}"
  })) == ["Jet, +Y wing, Deployed 150°", "Jet mirror, +Y wing, Deployed 30°"]
}
