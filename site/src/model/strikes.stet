// Finds what a wing strikes as it turns. Every whole degree is tried, whether it's listed or not.
import ./body { Face }
import ./clashes { collide }
import ./design { Design }
import ./item { Item }
import ./mount { Mount }
import ./parts { Part }
import ./runs { runs_of }
import ./sweep { Sweep }
import ./wings { Run, WingAngle }

// The wing on this face is in the item's space all through the run.
pub data Strike { item: Item, face: Face, run: Run }

// What the geometry says of one item and one deployed wing, taken by themselves.
pub spec fn is_struck(design: Design, item: Item, face: Face, angle: WingAngle) -> Bool {
  pose = wings.Pose.deployed(angle)
  collide(Part.equipment(item).solids(design, pose), Part.wing(face).solids(design, pose))
}

// Whether the item is struck at each degree of the run, and at neither of the degrees next to it.
pub spec fn is_strike(design: Design, it: Strike) -> Bool {
  (first, last) = (it.run.first, it.run.last)
  design.items.has(it.item)
    and parts.is_part_of(design, :wing(it.face))
    and first <= last
    and every angle: WingAngle {
      if first - 1 <= angle <= last + 1 {
        is_struck(design, it.item, it.face, angle) == (first <= angle <= last)
      }
    }
}

pub fn find_strikes(design: Design, sweep: Sweep) -> List<Strike> {
  proved require sweep.is_for(design)
  claim every it: Strike { result.has(it) == is_strike(design, it) }
  claim result.all_distinct(it => it)

  var found = List<Strike>()
  for item in design.items {
    found += strikes_of(design, item, :plus_y, sweep) + strikes_of(design, item, :minus_y, sweep)
  }

  found
}

fn strikes_of(design: Design, item: Item, face: Face, sweep: Sweep) -> List<Strike> {
  proved require sweep.is_for(design) and design.items.has(item) and face is :plus_y | :minus_y
  claim every it: Strike {
    result.has(it) == (it.item == item and it.face == face and is_strike(design, it))
  }

  claim result.all_distinct(it => it)

  struck = sweep.struck_angles(Mount(design.body, item).solids(), face)
  runs_of(struck).map(run => Strike { item, face, run })
}

// The whole of the run that a struck angle is in, given a part of it.
pub spec fn widened(design: Design, it: Strike) -> Strike {
  require it.run.first <= it.run.last and every angle: WingAngle {
    if it.run.first <= angle <= it.run.last { is_struck(design, it.item, it.face, angle) }
  }

  require design.items.has(it.item) and parts.is_part_of(design, :wing(it.face))
  claim is_strike(design, result) and result.item == it.item and result.face == it.face
  claim result.run.first <= it.run.first and it.run.last <= result.run.last
  decreases 179 - it.run.last + it.run.first

  (first, last) = (it.run.first, it.run.last)
  if first > 0 and is_struck(design, it.item, it.face, first - 1) {
    widened(design, Strike { ..it, run: Run { first: first - 1, last } })
  } else if last < 179 and is_struck(design, it.item, it.face, last + 1) {
    widened(design, Strike { ..it, run: Run { first, last: last + 1 } })
  } else {
    it
  }
}
