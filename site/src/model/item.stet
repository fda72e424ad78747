// One piece of equipment: what it is, where it sits, where it points and when it operates.
import json { Json }
import ./body { Body, Spot }
import ./keep_outs { KeepOuts }
import ./ranges { Range }
import ./wings { Pose, WingAngle }

// What an item's cone is. A view has no end, and exhaust only matters as far as its reach.
pub type Beam = view | exhaust | nothing

pub table Kind | label: Str    | beam: Beam | is_round: Bool {
  antenna      | "Antenna"     | :view      | true
  star_camera  | "Star camera" | :view      | true
  radiator     | "Radiator"    | :view      | false
  thruster     | "Thruster"    | :exhaust   | true
  instrument   | "Instrument"  | :view      | false
  box          | "Box"         | :nothing   | false
}

pub Kind is Json

pub const max_name_length = 24

pub type Name = Text where 1 <= it.char_count() <= max_name_length and not it.is_blank()
pub type Extent = Int where Range.extent.least <= it <= Range.extent.most
pub type Reach = Int where Range.reach.least <= it <= Range.reach.most
pub type HalfAngle = Int where Range.half_angle.least <= it <= Range.half_angle.most
pub type Tilt = Int where Range.tilt.least <= it <= Range.tilt.most
pub type Azimuth = Int where Range.azimuth.least <= it <= Range.azimuth.most

// The tilt is from straight out of the face. The azimuth says which way it leans, clockwise from
// the top of the unfolded sheet.
pub data Aim { tilt: Tilt = 0, azimuth: Azimuth = 0 }
pub Aim is Json

// How an item's deployed angles are chosen. Folded has its own tick either way.
pub table Way | label: Str {
  ticked      | "At the ticked angles"
  whole_turn  | "Through the whole turn"
}

pub Way is Json

// The way says which of `operates` and `keep_outs` is in force, and the other is only set aside.
pub data Item {
  key id: u32,
  name: Name,
  kind: Kind,
  spot: Spot,
  aim: Aim = Aim {},
  width: Extent,
  length: Extent,  // A round item goes by its width alone.
  height: Extent,
  half_angle: HalfAngle,
  reach: Reach = 2000,
  operates: List<Pose> = [],
  way: Way = :ticked,
  keep_outs: KeepOuts = KeepOuts(),
}

pub Item is Json

// The width, length, height and half-angle with which each kind starts.
table usual_shape(kind: Kind) -> (Extent, Extent, Extent, HalfAngle) {
  :antenna     => (400, 400, 260, 10)
  :star_camera => (140, 140, 240, 25)
  :radiator    => (500, 360, 40, 50)
  :thruster    => (100, 100, 160, 25)
  :instrument  => (260, 260, 320, 15)
  :box         => (260, 200, 180, 1)
}

// A typical item of its kind, in the middle of the top face. It doesn't operate yet.
pub fn Item.new(id: u32, take name: Name, kind: Kind) -> Item {
  (width, length, height, half_angle) = usual_shape(kind)
  Item { id, name, kind, spot: Spot { face: :plus_z }, width, length, height, half_angle }
}

pub fn Item.has_cone(self) -> Bool { @kind.beam != :nothing }

pub fn Item.operates_in(self, pose: Pose) -> Bool {
  claim if @way == :ticked or pose == :folded { result == (@kind != :box and @operates.has(pose)) }
  claim if @way == :whole_turn and pose is :deployed(angle) {
    result == (@kind != :box and not @keep_outs.has(angle))
  }

  if not @has_cone() { return false }
  if @way == :whole_turn and pose is :deployed(angle) { return not @keep_outs.has(angle) }
  @operates.has(pose)
}

pub fn Item.has_turning_cone(self) -> Bool {
  claim result == (@kind != :box and @way == :whole_turn)

  @has_cone() and @way == :whole_turn
}

pub fn Item.ever_operates(self) -> Bool {
  claim result == any pose: Pose { @operates_in(pose) }

  prove every angle: WingAngle {
    if @has_turning_cone() { @operates_in(:deployed(angle)) or @keep_outs.has(angle) }
  }

  @has_turning_cone() or @operates.any(pose => @operates_in(pose))
}

// If the item operates at its ticked angles, this adds each of its positions that isn't there.
pub fn Item.add_poses_to(self, edit poses: List<Pose>) {
  claim every pose: Pose {
    poses.has(pose) == ((old poses).has(pose) or (@way == :ticked and @operates_in(pose)))
  }

  claim if (old poses).all_distinct(pose => pose) { poses.all_distinct(pose => pose) }

  if not @has_cone() or @way != :ticked { return }
  for pose in @operates {
    if not poses.has(pose) { poses.push(pose) }
  }
}

// The same item, with one wing position ticked or unticked.
pub fn Item.with_operating(self, pose: Pose, is_on: Bool) -> Item {
  claim result.operates.has(pose) == is_on
  claim every other: Pose {
    other == pose or result.operates.has(other) == @operates.has(other)
  }

  claim identical(result, Item { ..self, operates: result.operates })

  var operates = @operates.filter(other => other != pose)
  if is_on { operates.push(pose) }
  Item { ..copy self, operates }
}

// How much of the sheet the item covers, across and then up, while it points straight out.
pub fn Item.footprint(self) -> (Extent, Extent) {
  (@width, if @kind.is_round { @width } else { @length })
}

// The nearest spot to this one at which the item's footprint is all on the face. If the item is
// larger than the face, it's centered.
pub fn Item.fitted_spot(self, body: Body, wanted: Spot) -> Spot {
  claim result.face == wanted.face and body.has_spot(result)
  claim is_nearest_fit(result.right, wanted.right, @footprint().0, body.face_size(wanted.face).0)
  claim is_nearest_fit(result.up, wanted.up, @footprint().1, body.face_size(wanted.face).1)

  ((face_width, face_height), (width, length)) = (body.face_size(wanted.face), @footprint())
  (across, up) = (max((face_width - width) / 2, 0), max((face_height - length) / 2, 0))
  Spot {
    face: wanted.face,
    right: wanted.right.clamp(-across, across),
    up: wanted.up.clamp(-up, up),
  }
}

// Whether this is the nearest offset to the wanted one at which the extent is within the side.
spec fn is_nearest_fit(offset: Int, wanted: Int, extent: Int, side: Int) -> Bool {
  if extent > side { return offset == 0 }
  2 * offset.abs() + extent <= side and every other in -side..=side {
    if 2 * other.abs() + extent <= side { (offset - wanted).abs() <= (other - wanted).abs() }
  }
}
