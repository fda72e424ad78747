import vectors { vec3 }
import ../geometry/solid { Vector }
import ./item { Item }
import ./mount { Mount }

fn seen_in(axis: Axis, point: Vector) -> Vector {
  match axis {
    :x => vec3(-point.x, point.y, point.z)
    :y => vec3(point.x, -point.y, point.z)
    :z => vec3(point.x, point.y, -point.z)
  }
}

fn is_mirrored(axis: Axis, point: Vector, image: Vector) -> Bool {
  (seen_in(axis, point) - image).length() < 1e-9
}

test "the foot and the axis change just one sign, on every face and at every azimuth" {
  (axis, face) = (each(Axis.all), each(Face.all))
  bus = Body { x: 1001, y: 800, z: 1200 }
  spot = Spot { face, right: 120, up: -70 }
  expect is_mirrored(axis, bus.point_at(spot), bus.point_at(axis.mirror_spot(spot)))
  for azimuth in 0..360 {
    it = Item { ..Item(1, "A", :radiator), spot, aim: Aim { tilt: 1 + azimuth % 90, azimuth } }
    image = Item { ..it, spot: axis.mirror_spot(spot), aim: axis.mirror_aim(face, it.aim) }
    expect is_mirrored(axis, Mount(bus, it).aperture.out, Mount(bus, image).aperture.out)
  }
}
