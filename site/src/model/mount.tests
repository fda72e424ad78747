import vectors { vec3 }
import ../geometry/drawn { Dice }
import ../geometry/plain { is_corner }
import ../geometry/solid { Vector }
import ./body { Face, Spot }
import ./item { Aim }
import ./plain_satellite { PlainItem }

const bus = Body { x: 1000, y: 800, z: 1200 }

fn is_near(point: Vector, x: F64, y: F64, z: F64) -> Bool {
  (point - vec3(x, y, z)).length() < 0.001
}

test "the cone of an upright item starts at its full height" {
  camera = Item { ..Item(1, "A", :star_camera), spot: Spot { face: :minus_x, right: 100, up: 50 } }
  found = cone_of(bus, camera)
  expect is_near(found.frame.origin, -740.0, -100.0, 50.0)
  expect is_near(found.frame.out, -1.0, 0.0, 0.0)
  expect (found.radius, found.half_angle) == (70.0, 25.0)
}

test "only exhaust has a reach" {
  expect cone_of(bus, Item(1, "A", :thruster)).reach == 2000.0
  expect cone_of(bus, Item(1, "A", :antenna)).reach is none
}

fn axis(face: Face, aim: Aim) -> Vector {
  cone_of(bus, Item { ..Item(1, "A", :antenna), spot: Spot { face }, aim }).frame.out
}

test "an azimuth goes clockwise from the top of the sheet" {
  expect is_near(axis(:plus_x, Aim { tilt: 30, azimuth: 0 }), 0.866, 0.0, 0.5)
  expect is_near(axis(:plus_x, Aim { tilt: 30, azimuth: 90 }), 0.866, 0.5, 0.0)
  expect is_near(axis(:plus_z, Aim { tilt: 90, azimuth: 180 }), 1.0, 0.0, 0.0)
}

test "no item digs into the body, however it leans" (any_item: Item) {
  mounted = Mount(bus, Item { ..any_item, spot: any_item.fitted_spot(bus, any_item.spot) })
  expect not mounted.head.overlaps(bus.solid()) and not mounted.post.overlaps(bus.solid())
}

test "any item's corners and aperture are where the plain satellite has them" (
  any_bus: Body,
  any_item: Item,
) {
  it = Item { ..any_item, spot: Spot { ..any_item.spot, face: Face.all[each(0..6)] } }
  (built, expected) = (Mount(any_bus, it), PlainItem(any_bus, it))
  for i, piece in built.solids() {
    expect piece.facets.size == expected.solids[i].size
    expect piece.corners.all(corner => is_corner(expected.solids[i], corner))
  }

  expect (built.aperture.origin - expected.aperture.origin).length() < 1e-6
  expect (built.aperture.out - expected.aperture.out).length() < 1e-9
}

test "whatever can be seen from some point of an item's front is in its cone" (
  any_item: Item,
  seed: u32,
) {
  it = Item { ..any_item, kind: each(Kind.all) }
  built = Mount(bus, it)
  var dice = Dice(seed, false)
  for corner in built.head.front() {
    // A round head's corners stand 2% outside its rim.
    eye = built.aperture.origin.mix(corner, dice.number(0, 98, 1) / 100.0)
    gaze = Frame { ..built.aperture, origin: eye }.leaned(
      dice.number(0, it.half_angle, 1),
      dice.number(0, 360, 1),
    )
    distance = dice.number(1, 99, 1)
    speck = Solid.box(gaze, 0.1, 0.1, distance, distance + 0.1)
    expect cone_of(bus, it).deepest([speck]) is not none
  }
}
