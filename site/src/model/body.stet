// The satellite's body is a box. Coordinates are in millimeters from its center.
import json { Json }
import vectors { vec3 }
import ../geometry/solid { Frame, Solid, Vector }
import ./ranges { Range }

// A face is named for the axis that points out of it. `right` and `up` are the directions in which
// it runs on the unfolded sheet, where it's seen from outside.
pub table Face | label: Str | nickname: Str | right: Face | up: Face | opposite: Face {
  plus_x       | "+X"       | "front"       | :plus_y     | :plus_z  | :minus_x
  minus_x      | "−X"       | "back"        | :minus_y    | :plus_z  | :plus_x
  plus_y       | "+Y"       | "wing side"   | :minus_x    | :plus_z  | :minus_y
  minus_y      | "−Y"       | "wing side"   | :plus_x     | :plus_z  | :plus_y
  plus_z       | "+Z"       | "top"         | :plus_y     | :minus_x | :minus_z
  minus_z      | "−Z"       | "bottom"      | :plus_y     | :plus_x  | :plus_z
}

pub Face is Json

pub fn Face.normal(self) -> Vector {
  match self {
    :plus_x => vec3(1.0, 0.0, 0.0)
    :minus_x => vec3(-1.0, 0.0, 0.0)
    :plus_y => vec3(0.0, 1.0, 0.0)
    :minus_y => vec3(0.0, -1.0, 0.0)
    :plus_z => vec3(0.0, 0.0, 1.0)
    :minus_z => vec3(0.0, 0.0, -1.0)
  }
}

pub type Side = Int where Range.side.least <= it <= Range.side.most

pub data Body { x: Side, y: Side, z: Side }
pub Body is Json

// The body's size along the axis that points out of this face.
pub fn Body.size_along(self, face: Face) -> Side {
  match face {
    :plus_x | :minus_x => @x
    :plus_y | :minus_y => @y
    :plus_z | :minus_z => @z
  }
}

// A face's width and height on the unfolded sheet.
pub fn Body.face_size(self, face: Face) -> (Side, Side) {
  (@size_along(face.right), @size_along(face.up))
}

// The frame at the center of a face.
pub fn Body.frame(self, face: Face) -> Frame {
  origin = face.normal() * (F64(@size_along(face)) / 2.0)
  Frame { origin, right: face.right.normal(), up: face.up.normal(), out: face.normal() }
}

pub fn Body.solid(self) -> Solid {
  Solid.box(Frame {}, F64(@x), F64(@y), F64(@z) / -2.0, F64(@z) / 2.0)
}

pub type Offset = Int where Range.offset.least <= it <= Range.offset.most

// A point on the body, measured from the center of its face.
pub data Spot { face: Face, right: Offset = 0, up: Offset = 0 }
pub Spot is Json

pub fn Spot.shifted(self, right: Int, up: Int) -> Spot {
  Spot {
    face: @face,
    right: Range.offset.nearest(@right + right),
    up: Range.offset.nearest(@up + up),
  }
}

pub fn Body.point_at(self, spot: Spot) -> Vector {
  spec exact = @doubled_point_at(spot)
  claim (2.0 * result.x - F64(exact.0)).abs() <= 1e-6
  claim (2.0 * result.y - F64(exact.1)).abs() <= 1e-6
  claim (2.0 * result.z - F64(exact.2)).abs() <= 1e-6

  @frame(spot.face).point(F64(spot.right), F64(spot.up), 0.0)
}

// Twice a spot's coordinates, which are whole numbers even on a body whose sizes are odd.
pub spec fn Body.doubled_point_at(self, spot: Spot) -> (Int, Int, Int) {
  (right, up) = (2 * spot.right, 2 * spot.up)
  match spot.face {
    :plus_x => (@x, right, up)
    :minus_x => (-@x, -right, up)
    :plus_y => (-right, @y, up)
    :minus_y => (right, -@y, up)
    :plus_z => (-up, right, @z)
    :minus_z => (up, right, -@z)
  }
}

// Whether a spot is within the edges of its face.
pub fn Body.has_spot(self, spot: Spot) -> Bool {
  (width, height) = @face_size(spot.face)
  2 * spot.right.abs() <= width and 2 * spot.up.abs() <= height
}

// The design's claims and its code both rely on face_size, so this ties it to the body's own sizes.
pub proof fn spots_are_on_the_body(body: Body, spot: Spot) {
  spec point = body.doubled_point_at(spot)
  claim body.has_spot(spot)
    == (point.0.abs() <= body.x and point.1.abs() <= body.y and point.2.abs() <= body.z)
}
