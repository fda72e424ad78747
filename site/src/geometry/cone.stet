// Tests a cone against a solid. The answer is worked out from each edge, with no sampling, so even
// a thin boom is found.
import vectors { Vec2, vec2 }
import ./solid { Facet, Frame, Plane, Polygon, Section, Solid, Vector }

// A solid that comes less than this many degrees into a cone only grazes it.
const grazing = 0.000001

// A point that's less than this many millimeters from either end of a cone is level with that end,
// and so only touches it.
const level = 0.000001

// Each point is taken to be this many millimeters farther from the axis. Right by the start's rim,
// rounding alone could otherwise turn its angle by more than `grazing`.
const rim_margin = 1e-10

// A cone starts as a disc or a rectangle round the frame's origin. It holds all that's within its
// half-angle of the frame's `out` axis, as seen from some point of that start.
pub data Cone {
  frame: Frame,
  radius: F64 = 0.0,      // This is a disc's.
  half_width: F64 = 0.0,  // These two are a rectangle's.
  half_length: F64 = 0.0,
  half_angle: F64,  // It's in degrees.
  reach: F64?,      // It's measured along the axis. Without one, the cone has no end.
}

// A point, and the half-angle of the narrowest cone that would get to it.
pub data Approach { point: Vector, angle: F64 }

// The deepest point that any of the solids has in the cone, or none if it's clear of them all.
pub fn Cone.deepest(self, solids: [Solid]) -> Approach? {
  solids.filter_map(solid => @intrusion(solid)).min_by(approach => approach.angle)
}

// How many degrees the solids come in from the cone's edge, or none if it's clear of them all.
pub fn Cone.depth_of(self, solids: [Solid]) -> F64? {
  @deepest(solids).map(approach => @half_angle - approach.angle)
}

// The solid's deepest point in the cone, or none if the cone is clear of it.
fn Cone.intrusion(self, solid: Solid) -> Approach? {
  if @misses_ball(solid.center, solid.radius) { return none }
  nearest = try @approach(solid)
  if nearest.angle < @half_angle - grazing { nearest } else { none }
}

// The start of the cone as a solid with many sides. It's only for drawing.
pub fn Cone.solid(self, length: F64) -> Solid {
  // It begins a hair ahead, since a rectangle's corners aren't yet rounded at its very start.
  Solid.between(@outline_at(0.01), @outline_at(length))
}

// A circle whose four quarters are moved out to the rectangle's corners.
fn Cone.outline_at(self, distance: F64) -> Polygon {
  width = 2.0 * @radius_at(distance)
  Section { at: distance, width, length: width }.corners(@frame, 40).map(point => {
    (_, aside) = @split(point)
    point
      + @frame.right * @half_width.copysign(aside.x)
      + @frame.up * @half_length.copysign(aside.y)
  })
}

fn Cone.radius_at(self, distance: F64) -> F64 {
  @radius + distance * @half_angle.to_radians().tan()
}

// A point's distance along the axis, and its offset from the axis.
fn Cone.split(self, point: Vector) -> (F64, Vec2<F64>) {
  offset = point - @frame.origin
  (offset.dot(@frame.out), vec2(offset.dot(@frame.right), offset.dot(@frame.up)))
}

// How far an offset from the axis is outside the rectangle. For a disc, that's all of its length.
fn Cone.spread(self, aside: Vec2<F64>) -> F64 {
  (aside.abs() - vec2(@half_width, @half_length)).map(it => max(it + rim_margin, 0.0)).length()
}

// Most solids are nowhere near most cones, and this rules those out quickly.
fn Cone.misses_ball(self, center: Vector, radius: F64) -> Bool {
  (along, aside) = @split(center)
  gap = (@spread(aside) - @radius_at(along)) * @half_angle.to_radians().cos()
  along < -radius or gap > radius
}

// The point of the solid that a widening cone would meet first. It's none if all of the solid is
// behind the cone or out of its reach.
fn Cone.approach(self, solid: Solid) -> Approach? {
  // A cone that starts inside the solid, or flush against it, may cross none of its facets.
  start = @frame.point(0.0, 0.0, 2.0 * level)
  if solid.facets.all(facet => facet.plane.height_of(start) < 0.0) {
    return Approach { point: start, angle: 0.0 }
  }

  points = solid.facets.flat_map(facet => @candidates(facet))
  points.map(point => @approach_to(point)).min_by(approach => approach.angle)
}

fn Cone.approach_to(self, point: Vector) -> Approach {
  (along, aside) = @split(point)
  angle = max(@spread(aside) - @radius, 0.0).atan2(along.abs()).to_degrees()
  Approach { point, angle }
}

// A few points of a facet, one of which is its nearest to the cone. Unless the axis goes through
// the facet, the nearest is on an edge.
fn Cone.candidates(self, facet: Facet) -> List<Vector> {
  if @crossing(facet) is some(point) { return [point] }
  corners = @within_reach(facet.corners)
  var points = List<Vector>()
  for i, from in corners {
    to = corners[(i + 1) % corners.size]
    points.push(from)
    @each_turning_point(from, to, fraction => {
      if 0.0 < fraction < 1.0 { points.push(from.mix(to, fraction)) }
    })
  }

  points
}

// The part of a polygon that's ahead of the start, and within reach.
fn Cone.within_reach(self, polygon: [Vector]) -> Polygon {
  ahead = Plane.through(@frame.point(0.0, 0.0, level), @frame.out * -1.0).clip(polygon)
  reach = @reach else return ahead
  Plane.through(@frame.point(0.0, 0.0, reach - level), @frame.out).clip(ahead)
}

// Where the cone's axis goes through a facet, if it does.
fn Cone.crossing(self, facet: Facet) -> Vector? {
  distance = -facet.plane.height_of(@frame.origin) / facet.plane.normal.dot(@frame.out)
  if not (level <= distance <= (@reach else F64.max_value()) - level) { return none }
  point = @frame.point(0.0, 0.0, distance)
  for i, from in facet.corners {
    edge = facet.corners[(i + 1) % facet.corners.size] - from
    if edge.cross(point - from).dot(facet.plane.normal) < 0.0 { return none }
  }

  point
}

// Visits the fractions of the way along an edge at which its angle may be least. One that doesn't
// exist comes out as NaN or infinite.
fn Cone.each_turning_point(self, from: Vector, to: Vector, visit: fn(F64)) {
  ((z, start), (end_z, end)) = (@split(from), @split(to))
  (rise, step) = (end_z - z, end - start)
  (x, y) = (@half_width, @half_length)
  if x == 0.0 and y == 0.0 {
    for fraction in @disc_turning_points(z, rise, start, step) { visit(fraction) }
    return
  }

  // Beside one of a rectangle's sides, the angle only rises or only falls. So it's least where the
  // edge passes the end of a side, or else as seen from a corner.
  for sign in [-1.0, 1.0] {
    visit((sign * x - start.x) / step.x)
    visit((sign * y - start.y) / step.y)
    for corner in [vec2(sign * x, -y), vec2(sign * x, y)] {
      for fraction in @disc_turning_points(z, rise, start - corner, step) { visit(fraction) }
    }
  }
}

// At the fraction t, the squared distance from the axis is s = a·t² + 2b·t + c, and the distance
// along it is z + rise·t. The angle's tangent is (√s − radius) / (z + rise·t). Its slope is zero
// where (p·t + q)² = k·s, which gives two fractions. The third is where s is least, for an edge
// that passes straight in front of the disc.
fn Cone.disc_turning_points(
  self,
  z: F64,
  rise: F64,
  start: Vec2<F64>,
  step: Vec2<F64>,
) -> [F64; 3] {
  (a, b, c) = (step.dot(step), step.dot(start), start.dot(start))
  (p, q, k) = (a * z - b * rise, b * z - c * rise, (rise * @radius).powi(2))
  (first, second) = roots(p * p - k * a, p * q - k * b, q * q - k * c)
  [first, second, -b / a]
}

// The roots of a·t² + 2b·t + c, in the form that stays accurate when `a` is nearly zero. Rounding
// can make a double root look like none, so a discriminant below zero counts as zero.
fn roots(a: F64, b: F64, c: F64) -> (F64, F64) {
  larger = -(b + max(b * b - a * c, 0.0).sqrt().copysign(b))
  (larger / a, c / larger)
}
