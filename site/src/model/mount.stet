// Builds an item in three dimensions, in the body's coordinates. An item is a head on a post. The
// head turns to follow the aim, and the cone starts from its front.
import ../geometry/cone { Cone }
import ../geometry/solid { Frame, Section, Solid }
import ./body { Body }
import ./item { Item, Kind }

const round_sides = 16

// The share of an item's height that's its head, and the size of the head's back against its front.
table proportions(kind: Kind) -> (F64, F64) {
  :antenna     => (0.45, 0.3)
  :star_camera => (0.75, 0.6)
  :radiator    => (0.5, 1.0)
  :thruster    => (0.7, 0.35)
  :instrument  => (0.85, 1.0)
  :box         => (0.95, 1.0)
}

// `aperture` is at the middle of the head's front, and its `out` axis is where the item points.
pub data Mount { post: Solid, head: Solid, aperture: Frame }

pub fn Mount.new(body: Body, item: Item) -> Mount {
  (head_share, taper) = proportions(item.kind)
  (width, length) = (F64(item.footprint().0), F64(item.footprint().1))
  front = Section { at: F64(item.height) * head_share, width, length }
  back = Section { at: 0.0, width: width * taper, length: length * taper }
  sides = if item.kind.is_round { round_sides } else { 4 }

  foot = Frame { ..body.frame(item.spot.face), origin: body.point_at(item.spot) }
  leaning = foot.leaned(F64(item.aim.tilt), F64(item.aim.azimuth))

  // A wide head that leans far would dig into the face, so its post grows to lift it clear.
  var post_height = F64(item.height) - front.at
  for corner in back.corners(leaning, sides) + front.corners(leaning, sides) {
    post_height = max(post_height, (foot.origin - corner).dot(foot.out))
  }

  pivot = Frame { ..leaning, origin: foot.point(0.0, 0.0, post_height) }
  post_width = min(back.width, back.length) * 0.6
  Mount {
    post: Solid.box(foot, post_width, post_width, 0.0, post_height),
    head: Solid(pivot, back, front, sides: sides),
    aperture: Frame { ..pivot, origin: pivot.point(0.0, 0.0, front.at) },
  }
}

pub fn Mount.solids(self) -> List<Solid> { [@post, @head] }

// An item's cone starts from the whole of its front.
pub fn cone_of(body: Body, item: Item) -> Cone {
  beam = Cone {
    frame: Mount(body, item).aperture,
    half_angle: F64(item.half_angle),
    reach: if item.kind.beam == :exhaust { F64(item.reach) } else { none },
  }

  (half_width, half_length) = (F64(item.width) / 2.0, F64(item.length) / 2.0)
  if item.kind.is_round {
    Cone { ..beam, radius: half_width }
  } else {
    Cone { ..beam, half_width, half_length }
  }
}
