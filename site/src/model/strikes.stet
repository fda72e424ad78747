// Finds what a wing strikes as it turns. Every whole degree is tried, whether it's listed or not.
import ./body { Face }
import ./clashes { collide }
import ./design { Design }
import ./item { Item }
import ./mount { Mount }
import ./parts { Part }
import ./sweep { Sweep }
import ./wings { Run, WingAngle }

// The wing on this face is in the item's space all through the run.
pub data Strike { item: Item, face: Face, run: Run }

// What the geometry says of one item and one deployed wing, taken by themselves.
pub spec fn is_struck(design: Design, item: Item, face: Face, angle: WingAngle) -> Bool {
  pose = wings.Pose.deployed(angle)
  collide(Part.equipment(item).solids(design, pose), Part.wing(face).solids(design, pose))
}

// Whether the item is struck at each degree of the run, and at neither of the degrees next to it.
pub spec fn is_strike(design: Design, it: Strike) -> Bool {
  (first, last) = (it.run.first, it.run.last)
  design.items.has(it.item)
    and parts.is_part_of(design, :wing(it.face))
    and first <= last
    and every angle: WingAngle {
      if first - 1 <= angle <= last + 1 {
        is_struck(design, it.item, it.face, angle) == (first <= angle <= last)
      }
    }
}

pub fn find_strikes(design: Design, sweep: Sweep) -> List<Strike> {
  var found = List<Strike>()
  for face in [Face.plus_y, Face.minus_y] {
    for item in design.items {
      struck = sweep.struck_angles(Mount(design.body, item).solids(), face)
      found += runs_of(struck).map(run => Strike { item, face, run })
    }
  }

  found
}

// The unbroken runs of degrees that are marked, in rising order.
fn runs_of(marked: [Bool]) -> List<Run> {
  var runs = List<Run>(), first = 0
  for angle in 0..180 {
    if not marked[angle] {
      first = angle + 1
    } else if angle == 179 or not marked[angle + 1] {
      runs.push(Run { first, last: angle })
    }
  }

  runs
}
