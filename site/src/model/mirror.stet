// An item's mirror image, in which one body coordinate changes sign.
import ./body { Body, Face, Spot }
import ./degrees { Degrees }
import ./design { Design, Refusal, max_items }
import ./item { Aim, Azimuth, Item }
import ./keep_outs { KeepOuts }
import ./names { mirror_name }
import ./parts { Part }
import ./wings { Pose, WingAngle }

// The coordinate that changes sign, and the face that it points out of.
pub table Axis | label: Str | face: Face {
  x            | "X"        | :plus_x
  y            | "Y"        | :plus_y
  z            | "Z"        | :plus_z
}

// Adds the image of one of the design's items, and returns its id.
pub fn add_mirror_image(edit design: Design, original: Item, axis: Axis) -> u32 {
  require design.body.has_spot(original.spot)
  spec before = old design
  spec foot = before.body.doubled_point_at(original.spot)
  claim fails == (axis.negated(foot) == foot or before.items.size == max_items)
  claim if fails { identical(design, before) }
  claim design.body == before.body
    and design.wings == before.wings
    and design.angles == before.angles
  claim if succeeds {
    design.items.size == before.items.size + 1
      and design.items[..before.items.size] == before.items
      and design.items[before.items.size].id == result
      and axis.is_image(original, design.items[before.items.size])
  }

  // The image is never left unchecked in the mirror of a position where the original is checked.
  claim if succeeds {
    every angle: WingAngle {
      if original.operates_in(:deployed(angle)) {
        design.items[before.items.size].has_turning_cone()
          or design.poses().has(:deployed(axis.mirror_angle(angle)))
      }
    }
  }

  image = axis.mirror_item(original)
  if image.spot == original.spot { fail Refusal.same_foot }
  id = design.unused_id()
  name = mirror_name(design, id, original.name)
  prove every part in [Part.body, :wing(:plus_y), :wing(:minus_y)] { part.label() != name }
  prove every other in design.items { Part.equipment(other).label() != name }
  design.add_unfitted(Item { ..image, id, name })
  id
}

// The image still has the original's id and name.
fn Axis.mirror_item(self, item: Item) -> Item {
  claim @is_image(item, result) and result.id == item.id and result.name == item.name

  Item {
    ..copy item,
    spot: @mirror_spot(item.spot),
    aim: @mirror_aim(item.spot.face, item.aim),
    operates: @mirror_ticks(item.operates),
    keep_outs: @mirror_keep_outs(item.keep_outs),
  }
}

// What a mirror image is, whatever its id and its name.
spec fn Axis.is_image(self, original: Item, image: Item) -> Bool {
  is_alike = image.kind == original.kind
    and (image.width, image.length, image.height)
      == (original.width, original.length, original.height)
    and (image.aim.tilt, image.half_angle, image.reach)
      == (original.aim.tilt, original.half_angle, original.reach)
    and image.way == original.way
  has_mirrored_foot = every body: Body {
    body.doubled_point_at(image.spot) == @negated(body.doubled_point_at(original.spot))
  }

  has_mirrored_duty = every a: WingAngle {
    every b: WingAngle {
      if @pairs(a, b) {
        image.operates.has(:deployed(b)) == original.operates.has(:deployed(a))
          and image.keep_outs.has(b) == original.keep_outs.has(a)
      }
    }
  }

  is_alike
    and has_mirrored_foot
    and lean(image.spot.face, image.aim.azimuth)
      == @negated(lean(original.spot.face, original.aim.azimuth))
    and has_mirrored_duty
    and image.operates.has(:folded) == original.operates.has(:folded)
}

fn Axis.mirror_face(self, face: Face) -> Face {
  if face == @face or face.opposite == @face { face.opposite } else { face }
}

// Whether right and up on this face come out as left and down on its image.
fn Axis.reversals(self, face: Face) -> (Bool, Bool) {
  image = @mirror_face(face)
  (@mirror_face(face.right) != image.right, @mirror_face(face.up) != image.up)
}

fn Axis.mirror_spot(self, spot: Spot) -> Spot {
  claim every body: Body {
    body.doubled_point_at(result) == @negated(body.doubled_point_at(spot))
  }

  (reverses_right, reverses_up) = @reversals(spot.face)
  Spot {
    face: @mirror_face(spot.face),
    right: if reverses_right { -spot.right } else { spot.right },
    up: if reverses_up { -spot.up } else { spot.up },
  }
}

spec fn Axis.negated(self, point: (Int, Int, Int)) -> (Int, Int, Int) {
  (x, y, z) = point
  match self {
    :x => (-x, y, z)
    :y => (x, -y, z)
    :z => (x, y, -z)
  }
}

// The aim that's the image of one on this face.
fn Axis.mirror_aim(self, face: Face, aim: Aim) -> Aim {
  claim result.tilt == aim.tilt
  claim lean(@mirror_face(face), result.azimuth) == @negated(lean(face, aim.azimuth))

  (reverses_right, reverses_up) = @reversals(face)
  var azimuth = Int(aim.azimuth)
  if reverses_right { azimuth = -azimuth }
  if reverses_up { azimuth = 180 - azimuth }
  Aim { ..aim, azimuth: azimuth.floor_mod(360) }
}

// Which way an azimuth leans, as the degrees that it makes with the planes X = 0, Y = 0 and Z = 0.
// Their sines are the direction's coordinates, so the two change sign together.
spec fn lean(face: Face, azimuth: Azimuth) -> (Int, Int, Int) {
  up = 90 - min(azimuth, 360 - azimuth)
  right = 90 - min((azimuth - 90).abs(), 450 - azimuth)
  match face {
    :plus_x => (0, right, up)
    :minus_x => (0, -right, up)
    :plus_y => (-right, 0, up)
    :minus_y => (right, 0, up)
    :plus_z => (-up, right, 0)
    :minus_z => (up, right, 0)
  }
}

// The wings turn about Y, so a mirror in X or in Z has them turn the other way.
fn Axis.mirror_angle(self, angle: WingAngle) -> WingAngle {
  claim every other: WingAngle { @pairs(angle, other) == (other == result) }

  if self == :y { angle } else { (180 - angle) % 180 }
}

// Whether each of these wing angles is the other's image.
spec fn Axis.pairs(self, a: WingAngle, b: WingAngle) -> Bool {
  if self == :y or a == 0 { b == a } else { b == 180 - a }
}

// They come in rising order, since angles that aren't listed are shown in the order of their ticks.
fn Axis.mirror_ticks(self, ticks: [Pose]) -> List<Pose> {
  claim result.has(:folded) == ticks.has(:folded)
  claim every angle: WingAngle {
    result.has(:deployed(angle)) == ticks.has(:deployed(@mirror_angle(angle)))
  }

  var mirrored = ticks.filter(pose => pose == :folded)
  for angle in 0..180 {
    if ticks.has(:deployed(@mirror_angle(angle))) { mirrored.push(:deployed(angle)) }
  }

  mirrored
}

fn Axis.mirror_keep_outs(self, kept: KeepOuts) -> KeepOuts {
  claim every angle: WingAngle { result.has(angle) == kept.has(@mirror_angle(angle)) }

  mirrored = Degrees(angle => kept.has(@mirror_angle(angle)))
  KeepOuts().plus(mirrored) else panic("the image of a degree that's left is left too")
}
