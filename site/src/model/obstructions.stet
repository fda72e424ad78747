// Finds who obstructs whom in each wing position. Everything is in the body's coordinates by now,
// so it makes no difference which faces two items are on.
import ../geometry/cone { Approach }
import ./design { Design }
import ./item { Item }
import ./mount { cone_of }
import ./parts { Part, Placed, assemble, is_part_of }
import ./wings { Pose }

// The obstacle is in the source's cone while the wings are in this position.
pub data Obstruction { source: Item, obstacle: Part, pose: Pose }

// What the geometry says of one cone and one part, taken by themselves.
pub spec fn is_in_cone(design: Design, it: Obstruction) -> Bool {
  cone_of(design.body, it.source).deepest(it.obstacle.solids(design, it.pose)) is not none
}

pub fn depth_in_cone(design: Design, it: Obstruction) -> F64? {
  cone_of(design.body, it.source).depth_of(it.obstacle.solids(design, it.pose))
}

pub spec fn obstructs(design: Design, it: Obstruction) -> Bool {
  it.source.operates_in(it.pose)
    and is_part_of(design, it.obstacle)
    and not it.obstacle.is_item(it.source.id)
    and is_in_cone(design, it)
}

pub spec fn is_obstruction(design: Design, it: Obstruction) -> Bool {
  design.poses().has(it.pose) and design.items.has(it.source) and obstructs(design, it)
}

pub fn find_obstructions(design: Design) -> List<Obstruction> {
  // Every real obstruction is reported, and nothing else is.
  claim every it: Obstruction { result.has(it) == is_obstruction(design, it) }
  claim result.all_distinct(it => it)

  // An obstruction never goes unseen because the two items are on different faces.
  claim every source in design.items {
    every other in design.items {
      every pose in if source.way == :ticked { source.operates } else { design.poses() } {
        it = Obstruction { source, obstacle: :equipment(other), pose }
        if source.operates_in(pose)
            and source.spot.face != other.spot.face
            and is_in_cone(design, it) {
          result.has(it)
        }
      }
    }
  }

  // Wherever an item is ticked, nothing that's in its cone goes unreported. The degrees between the
  // wing positions are left to find_obstruction_runs.
  claim every it: Obstruction {
    if design.items.has(it.source) and it.source.way == :ticked and obstructs(design, it) {
      result.has(it)
    }
  }

  // Nobody is sent to mend a cone that's switched off, or an item that obstructs itself.
  claim every it in result {
    it.obstacle != :equipment(it.source)
      and if it.source.way == :whole_turn and it.pose is :deployed(angle) {
        not it.source.keep_outs.has(angle)
      } else {
        it.source.operates.has(it.pose)
      }
  }

  var found = List<Obstruction>()
  for pose in design.poses() { found += obstructions_in(design, pose) }
  found
}

fn obstructions_in(design: Design, pose: Pose) -> List<Obstruction> {
  claim every it: Obstruction {
    result.has(it) == (it.pose == pose and design.items.has(it.source) and obstructs(design, it))
  }

  claim result.all_distinct(it => it)

  placed = assemble(design, pose)
  var found = List<Obstruction>()
  for source in design.items { found += obstructions_of(design, source, pose, placed) }
  found
}

fn obstructions_of(
  design: Design,
  source: Item,
  pose: Pose,
  placed: [Placed],
) -> List<Obstruction> {
  proved require parts.is_assembly(placed, design, pose)
  claim every it: Obstruction {
    result.has(it) == (it.pose == pose and it.source == source and obstructs(design, it))
  }

  claim result.all_distinct(it => it)

  var found = List<Obstruction>()
  if not source.operates_in(pose) { return found }
  source_cone = cone_of(design.body, source)
  for done, other in placed {
    invariant every it in found {
      it.pose == pose
        and it.source == source
        and obstructs(design, it)
        and any earlier in placed[..done] { earlier.part == it.obstacle }
    }

    invariant every earlier in placed[..done] {
      it = Obstruction { source, obstacle: earlier.part, pose }
      if obstructs(design, it) { found.has(it) }
    }

    if not other.part.is_item(source.id) and source_cone.deepest(other.solids) is not none {
      found.push(Obstruction { source, obstacle: other.part, pose })
    }
  }

  found
}

// The obstacle's deepest point in the cone.
pub fn Obstruction.approach(self, design: Design) -> Approach {
  cone_of(design.body, @source).deepest(@obstacle.solids(design, @pose))
    else panic("an obstruction's obstacle is in its cone")
}

// How many degrees the obstacle comes in from the cone's edge.
pub fn Obstruction.depth(self, design: Design) -> F64 {
  depth_in_cone(design, self) else panic("an obstruction's obstacle is in its cone")
}
