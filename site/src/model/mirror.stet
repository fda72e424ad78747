// An item's mirror image, in which one body coordinate changes sign.
import ./body { Body, Face, Spot }
import ./item { Aim, Azimuth }

// The coordinate that changes sign, and the face that it points out of.
pub table Axis | label: Str | face: Face {
  x            | "X"        | :plus_x
  y            | "Y"        | :plus_y
  z            | "Z"        | :plus_z
}

fn Axis.mirror_face(self, face: Face) -> Face {
  if face == @face or face.opposite == @face { face.opposite } else { face }
}

// Whether right and up on this face come out as left and down on its image.
fn Axis.reversals(self, face: Face) -> (Bool, Bool) {
  image = @mirror_face(face)
  (@mirror_face(face.right) != image.right, @mirror_face(face.up) != image.up)
}

fn Axis.mirror_spot(self, spot: Spot) -> Spot {
  claim every body: Body {
    body.doubled_point_at(result) == @negated(body.doubled_point_at(spot))
  }

  (reverses_right, reverses_up) = @reversals(spot.face)
  Spot {
    face: @mirror_face(spot.face),
    right: if reverses_right { -spot.right } else { spot.right },
    up: if reverses_up { -spot.up } else { spot.up },
  }
}

spec fn Axis.negated(self, point: (Int, Int, Int)) -> (Int, Int, Int) {
  (x, y, z) = point
  match self {
    :x => (-x, y, z)
    :y => (x, -y, z)
    :z => (x, y, -z)
  }
}

// The aim that's the image of one on this face.
fn Axis.mirror_aim(self, face: Face, aim: Aim) -> Aim {
  claim result.tilt == aim.tilt
  claim lean(@mirror_face(face), result.azimuth) == @negated(lean(face, aim.azimuth))

  (reverses_right, reverses_up) = @reversals(face)
  var azimuth = Int(aim.azimuth)
  if reverses_right { azimuth = -azimuth }
  if reverses_up { azimuth = 180 - azimuth }
  Aim { ..aim, azimuth: azimuth.floor_mod(360) }
}

// Which way an azimuth leans, as the degrees that it makes with the planes X = 0, Y = 0 and Z = 0.
// Their sines are the direction's coordinates, so the two change sign together.
spec fn lean(face: Face, azimuth: Azimuth) -> (Int, Int, Int) {
  up = 90 - min(azimuth, 360 - azimuth)
  right = 90 - min((azimuth - 90).abs(), 450 - azimuth)
  match face {
    :plus_x => (0, right, up)
    :minus_x => (0, -right, up)
    :plus_y => (-right, 0, up)
    :minus_y => (right, 0, up)
    :plus_z => (-up, right, 0)
    :minus_z => (up, right, 0)
  }
}
