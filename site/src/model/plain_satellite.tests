// Builds the satellite a second time, from README.md's description and by other formulas. It calls
// none of the code that places the real parts, so that a slip in that can't be in both.
import vectors { vec3 }
import ../geometry/cone { Cone }
import ../geometry/plain { Shape, plain_box, plain_cone, plain_solid }
import ../geometry/solid { Frame, Section, Vector }
import ./body { Body, Face, Spot }
import ./design { Design }
import ./item { Item }
import ./parts { Part }
import ./wings { Pose, Wing }

pub fn plain_foot(bus: Body, spot: Spot) -> Frame {
  (x, y, z) = (vec3(1.0, 0.0, 0.0), vec3(0.0, 1.0, 0.0), vec3(0.0, 0.0, 1.0))
  (out, up, size) = match spot.face {
    :plus_x => (x, z, bus.x)
    :minus_x => (x * -1.0, z, bus.x)
    :plus_y => (y, z, bus.y)
    :minus_y => (y * -1.0, z, bus.y)
    :plus_z => (z, x * -1.0, bus.z)
    :minus_z => (z * -1.0, x, bus.z)
  }

  right = up.cross(out)
  origin = out * (F64(size) / 2.0) + right * F64(spot.right) + up * F64(spot.up)
  Frame { origin, right, up, out }
}

// Where one of the foot's axes points once the head has tilted.
fn tilted(axis: Vector, out: Vector, toward: Vector, tilt: F64) -> Vector {
  (outward, forward) = (axis.dot(out), axis.dot(toward))
  unmoved = axis - out * outward - toward * forward
  unmoved
    + (out * tilt.cos() + toward * tilt.sin()) * outward
    + (toward * tilt.cos() - out * tilt.sin()) * forward
}

pub data PlainItem { solids: List<Shape>, beam: Shape, aperture: Frame }

pub fn PlainItem.new(bus: Body, it: Item) -> PlainItem {
  (share, taper, sides) = match it.kind {
    :antenna => (0.45, 0.3, 16)
    :star_camera => (0.75, 0.6, 16)
    :thruster => (0.7, 0.35, 16)
    :radiator => (0.5, 1.0, 4)
    :instrument => (0.85, 1.0, 4)
    :box => (0.95, 1.0, 4)
  }

  (width, length) = (F64(it.width), F64(if sides == 4 { it.length } else { it.width }))
  (tilt, azimuth) = (F64(it.aim.tilt).to_radians(), F64(it.aim.azimuth).to_radians())
  depth = F64(it.height) * share

  // This is how far the front sticks out on the side that it leans to.
  overhang = if sides == 4 {
    (width * azimuth.sin().abs() + length * azimuth.cos().abs()) / 2.0
  } else {
    from_corner = F64(it.aim.azimuth * 2 % 45) / 2.0 - 11.25
    width / 2.0 * from_corner.to_radians().cos() / F64(11.25).to_radians().cos()
  }

  dip = max(overhang * taper * tilt.sin(), overhang * tilt.sin() - depth * tilt.cos())
  (post_height, post_width) = (max(F64(it.height) - depth, dip), 0.6 * taper * min(width, length))

  foot = plain_foot(bus, it.spot)
  toward = foot.up * azimuth.cos() + foot.right * azimuth.sin()
  pivot = Frame {
    origin: foot.origin + foot.out * post_height,
    right: tilted(foot.right, foot.out, toward, tilt),
    up: tilted(foot.up, foot.out, toward, tilt),
    out: tilted(foot.out, foot.out, toward, tilt),
  }

  back = Section { at: 0.0, width: width * taper, length: length * taper }
  head = plain_solid(pivot, back, Section { at: depth, width, length }, sides)
  aperture = Frame { ..pivot, origin: pivot.origin + pivot.out * depth }
  beam = plain_cone(Cone {
    frame: aperture,
    radius: if sides == 4 { 0.0 } else { width / 2.0 },
    half_width: if sides == 4 { width / 2.0 } else { 0.0 },
    half_length: if sides == 4 { length / 2.0 } else { 0.0 },
    half_angle: F64(it.half_angle),
    reach: if it.kind == :thruster { F64(it.reach) } else { none },
  })

  PlainItem {
    solids: [plain_box(foot, post_width, post_width, 0.0, post_height), head],
    beam,
    aperture,
  }
}

// All of a wing's panels are one slab here.
fn plain_wing(whole: Design, wing: Wing, pose: Pose) -> List<Shape> {
  face = if wing == :plus_y { Face.plus_y } else { Face.minus_y }
  root = plain_foot(whole.body, Spot { face })
  (panels, boom) = (F64(whole.wings.panels), F64(whole.wings.boom))
  (width, length) = (F64(whole.wings.panel_width), F64(whole.wings.panel_length))
  :deployed(angle) = pose else return [
    plain_box(root, 50.0, 50.0, 0.0, 80.0),
    plain_box(root, width, length, 80.0, 80.0 + 20.0 * panels),
  ]

  (sine, cosine) = (F64(angle).to_radians().sin(), F64(angle).to_radians().cos())
  up = vec3(sine, 0.0, cosine)
  turned = Frame { ..root, right: vec3(-cosine, 0.0, sine) * root.out.y, up }
  [
    plain_box(turned, 50.0, 50.0, 0.0, boom),
    plain_box(turned, width, 20.0, boom, boom + length * panels),
  ]
}

pub fn plain_solids(whole: Design, part: Part, pose: Pose) -> List<Shape> {
  bus = whole.body
  match part {
    :equipment(it) => PlainItem(bus, it).solids
    :wing(wing) => plain_wing(whole, wing, pose)
    :body => [plain_box(Frame {}, F64(bus.x), F64(bus.y), F64(-bus.z) / 2.0, F64(bus.z) / 2.0)]
  }
}

pub fn is_plainly_kept_out(spans: [(Int, Int)], angle: Int) -> Bool {
  for (from, to) in spans {
    var passed = from
    while passed != angle and passed != to { passed = (passed + 1) % 180 }
    if passed == angle { return true }
  }

  false
}
