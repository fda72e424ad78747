// A slow, plain geometry to compare the real one with. It knows nothing of corners, edges or
// clipping. A shape is just the limits that its points keep within, and two shapes meet if a search
// finds a point that's inside both.
import math { tau }
import vectors { vec3 }
import ./cone { Cone }
import ./solid { Frame, Section, Vector }

pub type Limit = wall(point: Vector, outward: Vector) | flare(Cone)
pub type Shape = List<Limit>

// Each side touches the ellipses of both sections.
pub fn plain_solid(frame: Frame, back: Section, front: Section, sides: Int) -> Shape {
  (near, far) = (frame.origin + frame.out * back.at, frame.origin + frame.out * front.at)
  var walls: Shape = [:wall(near, frame.out * -1.0), :wall(far, frame.out)]
  for side in 0..sides {
    turn = tau * F64(side) / F64(sides)
    (start, end) = (near + on_ellipse(frame, back, turn), far + on_ellipse(frame, front, turn))
    outward = on_ellipse(frame, front, turn + tau / 4.0).cross(end - start)
    walls.push(:wall(start, outward / outward.length()))
  }

  walls
}

fn on_ellipse(frame: Frame, section: Section, turn: F64) -> Vector {
  (frame.right * (section.width * turn.cos()) + frame.up * (section.length * turn.sin())) / 2.0
}

pub fn plain_box(frame: Frame, width: F64, length: F64, from: F64, to: F64) -> Shape {
  plain_solid(frame, Section { at: from, width, length }, Section { at: to, width, length }, 4)
}

pub fn plain_cone(beam: Cone) -> Shape {
  (start, axis) = (beam.frame.origin, beam.frame.out)
  var all: Shape = [:wall(start, axis * -1.0), :flare(beam)]
  if beam.reach is some(reach) { all.push(:wall(start + axis * reach, axis)) }
  all
}

// How far a point is beyond the limit, and the direction in which that grows.
fn Limit.excess(self, at: Vector) -> (F64, Vector) {
  match self {
    :wall(point, outward) => ((at - point).dot(outward), outward)
    :flare(beam) => {
      (offset, axis, angle) = (at - beam.frame.origin, beam.frame.out, beam.half_angle.to_radians())
      (x, y) = (offset.dot(beam.frame.right), offset.dot(beam.frame.up))

      // It's measured from the nearest corner of the start, which for a disc is its center.
      corner = beam.frame.right * beam.half_width.copysign(x)
        + beam.frame.up * beam.half_length.copysign(y)
      (past_x, past_y) = (x.abs() - beam.half_width, y.abs() - beam.half_length)
      (toward_x, toward_y) = if min(past_x, past_y) > 0.0 {
        (past_x, past_y)
      } else if past_x > past_y {
        (1.0, 0.0)
      } else {
        (0.0, 1.0)
      }

      turn = toward_y.copysign(y).atan2(toward_x.copysign(x))
      aside = beam.frame.right * turn.cos() + beam.frame.up * turn.sin()
      outward = aside * angle.cos() - axis * angle.sin()
      ((offset - corner - aside * beam.radius).dot(outward), outward)
    }
  }
}

// How far a point is outside the shape. It's negative inside it.
pub fn distance_outside(shape: Shape, point: Vector) -> F64 {
  shape.map(it => it.excess(point).0).max() else panic("a shape has limits")
}

// Whether the point is within every limit, and on just three of them.
pub fn is_corner(shape: Shape, point: Vector) -> Bool {
  excesses = shape.map(it => it.excess(point).0)
  excesses.all(it => it < 1e-6) and excesses.count(it => it > -1e-6) == 3
}

// The radius of the largest ball that's in both shapes, which is 0 if they touch or are apart.
//
// This is the ellipsoid method. The ball's center is somewhere in an ellipsoid. The limit that the
// ellipsoid's own center is worst at rules out one half, and a smaller ellipsoid holds the other.
pub fn shared_radius(one: Shape, other: Shape) -> F64 {
  (both, size) = (one + other, 100_000.0)
  var center = vec3(0.0, 0.0, 0.0), best = 0.0
  var axes = [vec3(size, 0.0, 0.0), vec3(0.0, size, 0.0), vec3(0.0, 0.0, size)]
  for _ in 0..2000 {
    (excess, outward) = both.map(it => it.excess(center)).max_by(it => it.0) else panic("no limits")
    best = max(best, -excess)
    shares = vec3(axes[0].dot(outward), axes[1].dot(outward), axes[2].dot(outward))
    if shares.length() - excess < best + 1e-10 { return best }

    unit = shares / shares.length()
    step = axes[0] * unit.x + axes[1] * unit.y + axes[2] * unit.z
    center -= step / 4.0
    widening = (9.0 / 8.0).sqrt()
    for i, share in [unit.x, unit.y, unit.z] {
      axes[i] = axes[i] * widening + step * (share * (0.75 - widening))
    }
  }

  panic("the search narrows down in a few hundred steps")
}

pub fn most_shared(these: [Shape], those: [Shape]) -> F64 {
  these.flat_map(one => those.map(other => shared_radius(one, other))).max()
    else panic("a part has solids")
}

// Shapes that share no more than this only touch, and the rest is rounding.
pub const rounding = 1e-9

// Whether an answer to "do they meet?" is right. Either will do if they share a mere sliver.
pub fn is_right(does_meet: Bool, shared: F64, sliver: F64) -> Bool {
  if does_meet { shared > rounding } else { shared <= sliver }
}

// These are in millimeters.
pub const cone_sliver = 0.001
pub const collision_sliver = 0.01

test "the plain geometry finds the largest ball that two shapes share" {
  slab = plain_box(Frame {}, 900.0, 900.0, 0.0, 500.0)
  (from, expected) = each((480.0, 10.0), (500.0, 0.0), (520.0, 0.0))
  expect shared_radius(slab, plain_box(Frame {}, 50.0, 50.0, from, 600.0))
    .is_near(expected, rounding)

  // A ball in a cone of 30° has its center two radii from the tip.
  beam = Cone { frame: Frame {}, radius: 0.0, half_angle: 30.0, reach: 300.0 }
  expect shared_radius(slab, plain_cone(beam)).is_near(100.0, rounding)
}
