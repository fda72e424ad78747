// Finds parts that are in the same space, in each wing position. That's a fault whether or not
// either one is operating.
import ../geometry/solid { Solid }
import ./design { Design }
import ./item { Item }
import ./parts { Part, Placed, assemble, is_part_of }
import ./wings { Pose }

pub data Collision { item: Item, other: Part, pose: Pose }

// What the geometry says of two parts, taken by themselves.
spec fn shares_space(design: Design, it: Collision) -> Bool {
  collide(Part.equipment(it.item).solids(design, it.pose), it.other.solids(design, it.pose))
}

// A pair of items goes under the one that's earlier in the design.
spec fn is_pair(design: Design, item: Item, other: Part) -> Bool {
  any i, it in design.items {
    it == item and match other {
      :equipment(later) => any j in (i + 1)..design.items.size { design.items[j] == later }
      else => is_part_of(design, other)
    }
  }
}

spec fn collides(design: Design, it: Collision) -> Bool {
  is_pair(design, it.item, it.other) and shares_space(design, it)
}

pub spec fn is_collision(design: Design, it: Collision) -> Bool {
  design.poses().has(it.pose) and collides(design, it)
}

pub fn find_collisions(design: Design) -> List<Collision> {
  // Each pair is listed once for each wing position in which it collides, and nothing else is.
  claim every it: Collision { result.has(it) == is_collision(design, it) }
  claim result.all_distinct(it => it)

  // Two items are never passed as fit to build in one place, whichever was added first.
  claim every a in design.items {
    every b in design.items {
      every pose in design.poses() {
        one = Collision { item: a, other: :equipment(b), pose }
        mirrored = Collision { item: b, other: :equipment(a), pose }
        if a != b and shares_space(design, one) and shares_space(design, mirrored) {
          result.has(one) != result.has(mirrored)
        }
      }
    }
  }

  claim every it in result { it.other != :equipment(it.item) }

  var found = List<Collision>()
  for pose in design.poses() { found += collisions_in(design, pose) }
  found
}

fn collisions_in(design: Design, pose: Pose) -> List<Collision> {
  claim every it: Collision { result.has(it) == (it.pose == pose and collides(design, it)) }
  claim result.all_distinct(it => it)

  placed = assemble(design, pose)
  var found = List<Collision>()
  for index in 0..design.items.size {
    invariant every it: Collision {
      found.has(it)
        == (it.pose == pose and design.items[..index].has(it.item) and collides(design, it))
    }

    invariant found.all_distinct(it => it)

    found += collisions_of(design, index, pose, placed)
  }

  found
}

// The collisions of one item with the parts that come after it.
fn collisions_of(design: Design, index: Int, pose: Pose, placed: [Placed]) -> List<Collision> {
  proved require 0 <= index < design.items.size and parts.is_assembly(placed, design, pose)
  claim every it: Collision {
    result.has(it) == (it.pose == pose and it.item == design.items[index] and collides(design, it))
  }

  claim result.all_distinct(it => it)

  item = design.items[index]
  later = placed[index + 1..]
  prove every other: Part {
    is_pair(design, item, other) == any it in later { it.part == other }
  }

  var found = List<Collision>()
  for done, other in later {
    invariant every it in found {
      it.pose == pose
        and it.item == item
        and collides(design, it)
        and any earlier in later[..done] { earlier.part == it.other }
    }

    invariant every earlier in later[..done] {
      it = Collision { item, other: earlier.part, pose }
      if collides(design, it) { found.has(it) }
    }

    if collide(placed[index].solids, other.solids) {
      found.push(Collision { item, other: other.part, pose })
    }
  }

  found
}

pub fn collide(these: [Solid], those: [Solid]) -> Bool {
  // Two parts are passed only if no piece of one is in any piece of the other.
  claim (not result) == every one in these {
    every other in those { not one.overlaps(other) }
  }

  these.any(one => those.any(other => one.overlaps(other)))
}
