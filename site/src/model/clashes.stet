// Finds parts that are in the same space. That's a fault whether or not either one is operating.
import ../geometry/solid { Solid }
import ./design { Design }
import ./item { Item }
import ./parts { Part, assemble }
import ./wings { Pose }

pub data Clash { item: Item, other: Part, pose: Pose }

// Each pair is listed once for each wing position in which it clashes.
pub fn find_clashes(design: Design) -> List<Clash> {
  var found = List<Clash>()
  for pose in design.poses() {
    placed = assemble(design, pose)
    for i, first in placed {
      :equipment(item) = first.part else continue
      for second in placed[i + 1..] {
        if collide(first.solids, second.solids) {
          found.push(Clash { item, other: second.part, pose })
        }
      }
    }
  }

  found
}

pub fn collide(these: [Solid], those: [Solid]) -> Bool {
  these.any(one => those.any(other => one.overlaps(other)))
}
