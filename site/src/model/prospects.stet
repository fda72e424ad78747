// Answers "what if this item were somewhere else, or pointed another way?", quickly enough to ask
// it a thousand times.
import ../geometry/cone { Cone }
import ../geometry/solid { Solid }
import ./body { Body, Face, Spot }
import ./collisions { collide }
import ./design { Design }
import ./item { Aim, Item, Kind }
import ./mount { Mount, cone_of }
import ./parts { assemble }
import ./ranges { Range }
import ./sweep { Sweep }
import ./wings { Wing }

// Each face is tried on a grid with this many cells each way.
pub const cells_across = 12

// Aims are tried this many degrees apart, in both tilt and azimuth.
pub const aim_step = 10

// A new item's center is kept this many millimeters from its neighbors if there's space.
const elbow_room = 250

// An item, and what's around it in all the wing positions together, and as the wings turn.
pub type Prospects {
  body: Body,
  item: Item,
  sweep: Sweep,
  turning_spaces: List<(Wing, List<Solid>)>,
  solids: List<Solid> = [],
  solids_while_operating: List<Solid> = [],
  cones: List<Cone> = [],
}

pub fn Prospects.new(design: Design, item: Item) -> Prospects {
  var around = Prospects {
    body: design.body,
    item,
    sweep: Sweep(design.body, design.wings),
    turning_spaces: Wing.all.map(wing => (wing, design.wings.turning_space(design.body, wing))),
  }

  var poses = design.poses()
  item.add_poses_to(edit poses)  // The item may not be in the design.
  for pose in poses {
    for placed in assemble(design, pose) {
      if placed.part is :wing(_) {
        around.add(placed.solids, item.operates_in(pose))
      } else if pose == :folded and not placed.part.is_item(item.id) {
        // Only the wings move, so one position does for the other parts.
        around.add(placed.solids, item.ever_operates())
      }
    }
  }

  others = design.items.filter(other => other.id != item.id and other.ever_operates())
  around.cones = others.map(other => cone_of(design.body, other))
  around
}

fn Prospects.add(edit self, solids: [Solid], is_operating: Bool) {
  @solids.extend(solids)
  if is_operating { @solids_while_operating.extend(solids) }
}

// Whether the item would have no part in any conflict, as its source or as its obstacle.
pub fn Prospects.is_clear(self, spot: Spot, aim: Aim) -> Bool {
  moved = Item { ..@item, spot: @item.fitted_spot(@body, spot), aim }
  (own, beam) = (Mount(@body, moved).solids(), cone_of(@body, moved))
  not collide(own, @solids)
    and beam.deepest(@solids_while_operating) is none
    and @cones.all(other => other.deepest(own) is none)
    and Wing.all.all(wing => @sweep.colliding_degrees(own, wing).is_empty())
    and not @meets_turning_wing(beam)
}

fn Prospects.meets_turning_wing(self, beam: Cone) -> Bool {
  if not @item.has_turning_cone() { return false }
  for (wing, space) in @turning_spaces {
    if beam.deepest(space) is none { continue }
    for step in 0..180 {
      // Steps of 67° come to every degree once, and to a long run much sooner than steps of 1°.
      angle = step * 67 % 180
      if not @item.operates_in(:deployed(angle)) { continue }
      if beam.deepest(@sweep.solids(wing, angle)) is not none { return true }
    }
  }

  false
}

// The middles of the cells of a face in which the item would be clear, as it's now aimed.
pub fn Prospects.clear_spots(self, face: Face) -> List<Spot> {
  (width, height) = @body.face_size(face)
  cells = List.filled_by(cells_across * cells_across, i => {
    Spot {
      face,
      right: cell_middle(i % cells_across, width),
      up: cell_middle(i / cells_across, height),
    }
  })

  cells.filter(spot => @is_clear(spot, @item.aim))
}

fn cell_middle(index: Int, size: Int) -> Int {
  (2 * index + 1 - cells_across) * size / (2 * cells_across)
}

// The aims with which the item would be clear, where it now is.
pub fn Prospects.clear_aims(self) -> List<Aim> {
  var clear = List<Aim>()
  for tilt in (aim_step / 2)..Range.tilt.most by aim_step {
    for azimuth in 0..360 by aim_step {
      aim = Aim { tilt, azimuth }
      if @is_clear(@item.spot, aim) { clear.push(aim) }
    }
  }

  clear
}

// A new item, which operates folded and through the whole turn, with every angle ticked in reserve.
// It's put somewhere clear if there's such a place, and if possible away from the others.
pub fn new_item(design: Design, kind: Kind) -> Item {
  fresh = Item {
    ..Item(design.unused_id(), design.unused_name(kind), kind),
    operates: design.poses(),
    way: :whole_turn,
  }

  around = Prospects(design, fresh)
  spots = Face.all.flat_map(face => around.clear_spots(face))
  Item { ..fresh, spot: spots.min_by(spot => crowding(design, spot)) else fresh.spot }
}

// This is least for a spot that's far from every item, and then for one near its face's middle.
fn crowding(design: Design, spot: Spot) -> (Int, Int) {
  neighbors = design.items.filter(other => other.spot.face == spot.face)
  near = neighbors.count(other => {
    gap = max((other.spot.right - spot.right).abs(), (other.spot.up - spot.up).abs())
    gap < other.width / 2 + elbow_room
  })

  (near, spot.right.abs() + spot.up.abs())
}
