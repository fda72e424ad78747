// Lays the six faces out flat, as a cross that would fold back into the body. A point on the sheet
// is measured from its top left corner, in the drawing's own units.
import vectors { Vec2, vec2 }
import ../model/body { Body, Face, Spot }
import ../model/design { Design }
import ../model/prospects { cells_across }
import ../model/ranges { Range }
import ../model/wings { Pose, Wing }

pub type Point = Vec2<F64>

pub const sheet_width = 800.0
pub const sheet_height = 650.0
const margin = 16.0

// The scale is the number of the drawing's units to a millimeter.
pub type Sheet { body: Body, pub readonly scale: F64 }

pub fn Sheet.new(body: Body) -> Sheet {
  across = (sheet_width - 2.0 * margin) / F64(2 * body.x + 2 * body.y)
  down = (sheet_height - 2.0 * margin) / F64(2 * body.x + body.z)
  Sheet { body, scale: min(across, down) }
}

pub fn Sheet.center_of(self, face: Face) -> Point {
  (x, y, z) = (F64(@body.x), F64(@body.y), F64(@body.z))
  offset = match face {
    :minus_y => vec2(-y - x / 2.0, 0.0)
    :plus_x => vec2(-y / 2.0, 0.0)
    :plus_y => vec2(x / 2.0, 0.0)
    :minus_x => vec2(x + y / 2.0, 0.0)
    :plus_z => vec2(-y / 2.0, -(x + z) / 2.0)
    :minus_z => vec2(-y / 2.0, (x + z) / 2.0)
  }

  vec2(sheet_width, sheet_height) / 2.0 + offset * @scale
}

pub fn Sheet.size_of(self, face: Face) -> Point {
  (width, height) = @body.face_size(face)
  vec2(F64(width), F64(height)) * @scale
}

pub fn Sheet.point_of(self, spot: Spot) -> Point {
  @center_of(spot.face) + vec2(F64(spot.right), F64(-spot.up)) * @scale
}

// The spot that's nearest to a point, even to one that's off every face. On all but a small body
// it's rounded to a centimeter, which is about as finely as a hand can place it.
pub fn Sheet.spot_near(self, point: Point) -> Spot {
  face =
    Face.all.min_by(it => (point - @nearest_on(it, point)).length()) else panic("there are six")
  step = if @scale < 0.5 { 10.0 } else { 1.0 }
  offset = ((@nearest_on(face, point) - @center_of(face)) / (@scale * step)).map(F64.round) * step
  Spot {
    face,
    right: Range.offset.nearest(offset.x.to_int_clamped()),
    up: Range.offset.nearest((-offset.y).to_int_clamped()),
  }
}

fn Sheet.nearest_on(self, face: Face, point: Point) -> Point {
  (center, half) = (@center_of(face), @size_of(face) / 2.0)
  point.max(center - half).min(center + half)
}

// The outline of the cell that one tried spot stands for.
pub fn Sheet.cell_round(self, spot: Spot) -> Text {
  (center, half) = (@point_of(spot), @size_of(spot.face) / F64(2 * cells_across))
  other = vec2(half.x, -half.y)
  path_of([center - half, center + other, center + half, center - other])
}

// A wing's outline, as it's seen by someone who looks straight at its face.
pub fn Sheet.wing_outline(self, design: Design, wing: Wing, pose: Pose) -> List<Point> {
  (frame, center) = (@body.frame(wing.face), @center_of(wing.face))
  end = design.wings.panel_solids(@body, wing, pose)[0].front()
  end.map(corner => center + vec2(corner.dot(frame.right), -corner.dot(frame.up)) * @scale)
}

// The step of length 1 that goes toward an azimuth, which is clockwise from the top of the sheet.
pub fn toward(azimuth: F64) -> Point {
  vec2(azimuth.to_radians().sin(), -azimuth.to_radians().cos())
}

// A closed outline, as SVG's path data.
pub fn path_of(points: [Point]) -> Text {
  if points.is_empty() { return "" }
  "M" + points.map(point => "{point.x.round_to(1)} {point.y.round_to(1)}").join("L") + "Z"
}
