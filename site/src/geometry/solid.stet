// Convex solids with flat sides, from which every part of the satellite is made. Lengths are in
// millimeters.
import math { pi, tau }
import vectors { Vec3, vec3 }
import extra/space { Quat }

pub type Vector = Vec3<F64>

// The corners of a flat, convex polygon, in order round its edge.
pub type Polygon = List<Vector>

// Solids that overlap by less than this are only touching.
const touching = 0.01

// The normal has a length of 1, and the offset is the plane's distance from the origin along it.
pub data Plane { normal: Vector, offset: F64 }

pub fn Plane.through(point: Vector, normal: Vector) -> Plane {
  Plane { normal, offset: normal.dot(point) }
}

// How far a point is in front of the plane. It's negative behind it.
pub fn Plane.height_of(self, point: Vector) -> F64 { @normal.dot(point) - @offset }

// The part of a polygon that's on the plane or behind it.
pub fn Plane.clip(self, polygon: [Vector]) -> Polygon {
  var kept = List<Vector>()
  for i, from in polygon {
    to = polygon[(i + 1) % polygon.size]
    (start, end) = (@height_of(from), @height_of(to))
    if start <= 0.0 { kept.push(from) }
    if start * end < 0.0 { kept.push(from.mix(to, start / (start - end))) }
  }

  kept
}

pub fn middle_of(points: [Vector]) -> Vector {
  var total = vec3(0.0, 0.0, 0.0)
  for point in points { total += point }
  total / F64(points.size)
}

// A place, with three right-handed unit axes.
pub data Frame {
  origin: Vector = vec3(0.0, 0.0, 0.0),
  right: Vector = vec3(1.0, 0.0, 0.0),
  up: Vector = vec3(0.0, 1.0, 0.0),
  out: Vector = vec3(0.0, 0.0, 1.0),
}

pub fn Frame.point(self, right: F64, up: F64, out: F64) -> Vector {
  @origin + @right * right + @up * up + @out * out
}

// Swings the frame so that `out` leans by `tilt` toward `azimuth`, which goes from `up` at 0 to
// `right` at 90. Both are in degrees.
pub fn Frame.leaned(self, tilt: F64, azimuth: F64) -> Frame {
  toward = @up * azimuth.to_radians().cos() + @right * azimuth.to_radians().sin()
  turn = Quat.from_axis_angle(@out.cross(toward), tilt.to_radians())
    else panic("a frame's axes are at right angles")
  Frame {
    origin: @origin,
    right: turn.rotate(@right),
    up: turn.rotate(@up),
    out: turn.rotate(@out),
  }
}

// A cut across a solid, at some distance along a frame's `out` axis.
pub data Section { at: F64, width: F64, length: F64 }

// The polygon's sides touch the section's ellipse from outside. So four sides make a rectangle, and
// a round part is never smaller than the real one.
pub fn Section.corners(self, frame: Frame, sides: Int) -> Polygon {
  stretch = 0.5 / (pi / F64(sides)).cos()
  List.filled_by(sides, i => {
    angle = tau * (F64(i) + 0.5) / F64(sides)
    frame.point(angle.cos() * @width * stretch, angle.sin() * @length * stretch, @at)
  })
}

// One flat side of a solid. Its corners go counterclockwise as seen from outside.
pub data Facet { corners: Polygon, plane: Plane }

fn Facet.new(take corners: Polygon) -> Facet {
  normal = (corners[1] - corners[0]).cross(corners[2] - corners[1]).normalize_or_zero()
  Facet { plane: Plane.through(corners[0], normal), corners }
}

// The center and the radius are those of a ball that holds the whole solid.
pub type Solid {
  pub readonly facets: List<Facet>,
  pub readonly corners: List<Vector>,
  pub readonly center: Vector,
  pub readonly radius: F64,
}

// The solid between two sections of the same shape, such as a box, a drum or a horn.
pub fn Solid.new(frame: Frame, back: Section, front: Section, sides: Int = 4) -> Solid {
  Solid.between(back.corners(frame, sides), front.corners(frame, sides))
}

// The solid between two polygons, each side of which is parallel to the same side of the other.
pub fn Solid.between(near: Polygon, far: Polygon) -> Solid {
  var facets: List<Facet> = [Facet(near.reversed()), Facet(far)]
  for i in 0..near.size {
    next = (i + 1) % near.size
    facets.push(Facet([near[i], near[next], far[next], far[i]]))
  }

  corners = near + far
  center = middle_of(corners)
  radius = corners.map(corner => (corner - center).length()).max() else panic("it has corners")
  Solid { facets, corners, center, radius }
}

// A box that's centered on the frame's `out` axis, and runs along it between two distances.
pub fn Solid.box(frame: Frame, width: F64, length: F64, from: F64, to: F64) -> Solid {
  Solid(frame, Section { at: from, width, length }, Section { at: to, width, length })
}

// The end that was made from the front section.
pub fn Solid.front(self) -> Polygon { @facets[1].corners }

pub fn Solid.contains(self, point: Vector) -> Bool {
  @facets.all(facet => facet.plane.height_of(point) < -touching)
}

// Whether two solids share some volume. Touching doesn't count.
pub fn Solid.overlaps(self, other: Solid) -> Bool {
  if (@center - other.center).length() > @radius + other.radius { return false }
  if @is_beyond_a_side_of(other) { return false }
  other.contains(@center) or other.facets.any(facet => not @clip(facet.corners).is_empty())
}

// A wide, thin panel's ball holds much that the panel is nowhere near, and this rules that out.
fn Solid.is_beyond_a_side_of(self, other: Solid) -> Bool {
  other.facets.any(side => @corners.all(corner => side.plane.height_of(corner) >= 0.0))
}

// The part of a polygon that's inside the solid.
pub fn Solid.clip(self, polygon: [Vector]) -> Polygon {
  var inside: Polygon = polygon
  for side in @facets {
    inside = Plane { ..side.plane, offset: side.plane.offset - touching }.clip(inside)
    if inside.is_empty() { break }
  }

  inside
}
