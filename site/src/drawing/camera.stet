// Looks at the satellite from far away, so that parallel lines stay parallel.
import vectors { vec2, vec3 }
import ../geometry/solid { Frame, Solid, Vector }
import ../model/body { Face }
import ./sheet { Point }

const least_zoom = 0.3
pub const most_zoom = 8.0

// The yaw goes round Z from +X, and the pitch goes up from there. Both are in degrees.
pub data Camera { yaw: F64 = 42.0, pitch: F64 = 22.0, zoom: F64 = 1.0 }

// Looks at a face from off to one side, so that its cones aren't seen end on.
pub table facing(face: Face) -> Camera {
  :plus_x or :plus_y or :plus_z => Camera {}
  :minus_x                      => Camera { yaw: 138.0 }
  :minus_y                      => Camera { yaw: -42.0 }
  :minus_z                      => Camera { pitch: -22.0 }
}

pub fn Camera.moved(self, yaw: F64, pitch: F64, zoom: F64) -> Camera {
  Camera {
    yaw: @yaw + yaw,
    pitch: (@pitch + pitch).clamp(-90.0, 90.0),
    zoom: (@zoom * zoom).clamp(least_zoom, most_zoom),
  }
}

// The frame's `out` axis points at the viewer. The body's center is drawn at (0, 0).
pub data Lens { frame: Frame, scale: F64 }

pub fn Camera.lens(self, scale: F64) -> Lens {
  (yaw, pitch) = (@yaw.to_radians(), @pitch.to_radians())
  out = vec3(pitch.cos() * yaw.cos(), pitch.cos() * yaw.sin(), pitch.sin())
  right = vec3(-yaw.sin(), yaw.cos(), 0.0)
  Lens { frame: Frame { right, up: out.cross(right), out }, scale: scale * @zoom }
}

pub fn Lens.project(self, point: Vector) -> Point {
  vec2(point.dot(@frame.right), -point.dot(@frame.up)) * @scale
}

pub fn Lens.sees(self, normal: Vector) -> Bool { normal.dot(@frame.out) > 0.0 }

// The solids' positions in the list, in an order that paints each after all that it hides. Sorting
// by distance wouldn't do, as a wide wing can hide an item that's nearer than its middle.
pub fn Lens.painting_order(self, solids: [Solid]) -> List<Int> {
  var order = List<Int>(), seen = Set<Int>()
  for index in 0..solids.size { @visit(solids, index, edit seen, edit order) }
  order
}

fn Lens.visit(self, solids: [Solid], index: Int, edit seen: Set<Int>, edit order: List<Int>) {
  if seen.has(index) { return }
  seen.add(index)
  for behind, other in solids {
    if not seen.has(behind) and @hides(solids[index], other) {
      @visit(solids, behind, edit seen, edit order)
    }
  }

  order.push(index)
}

// One solid can only hide another if the viewer is on its side of every plane that's between them.
fn Lens.hides(self, front: Solid, back: Solid) -> Bool {
  apart = (@project(front.center) - @project(back.center)).length()
  if apart > (front.radius + back.radius) * @scale { return false }
  toward_front = dividers(back, front) + dividers(front, back).map(normal => normal * -1.0)
  if toward_front.is_empty() { return @sees(front.center - back.center) }
  toward_front.all(normal => @sees(normal))
}

// The normals of those sides of one solid that have all of the other in front of them.
fn dividers(one: Solid, other: Solid) -> List<Vector> {
  one.facets.filter_map(facet => {
    is_between = other.corners.all(corner => facet.plane.height_of(corner) > -0.1)
    if is_between { facet.plane.normal } else { none }
  })
}
