// Finds what a wing collides with as it turns. Every whole degree is tried, listed or not.
import ./collisions { collide }
import ./design { Design }
import ./item { Item }
import ./mount { Mount }
import ./parts { Part }
import ./survey { Survey }
import ./wings { Run, Wing, WingAngle }

// The wing is in the item's space all through the run.
pub data CollisionRun { item: Item, wing: Wing, run: Run }

// What the geometry says of one item and one deployed wing, taken by themselves.
pub spec fn collides_with_wing(design: Design, item: Item, wing: Wing, angle: WingAngle) -> Bool {
  pose = wings.Pose.deployed(angle)
  collide(Part.equipment(item).solids(design, pose), Part.wing(wing).solids(design, pose))
}

// Whether the two collide at each degree of the run, and at neither of the degrees next to it.
pub spec fn is_collision_run(design: Design, it: CollisionRun) -> Bool {
  (first, last) = (it.run.first, it.run.last)
  design.items.has(it.item) and first <= last and every angle: WingAngle {
    if first - 1 <= angle <= last + 1 {
      collides_with_wing(design, it.item, it.wing, angle) == (first <= angle <= last)
    }
  }
}

pub fn find_collision_runs(survey: Survey) -> List<CollisionRun> {
  claim every it: CollisionRun { result.has(it) == is_collision_run(survey.design, it) }
  claim result.all_distinct(it => it)

  var found = List<CollisionRun>()
  for done, item in survey.design.items {
    invariant every it: CollisionRun {
      found.has(it)
        == (survey.design.items[..done].has(it.item) and is_collision_run(survey.design, it))
    }

    invariant found.all_distinct(it => it)

    for tried, wing in Wing.all {
      invariant every it: CollisionRun {
        is_tried = survey.design.items[..done].has(it.item)
          or (it.item == item and Wing.all[..tried].has(it.wing))
        found.has(it) == (is_tried and is_collision_run(survey.design, it))
      }

      invariant found.all_distinct(it => it)

      found += collision_runs_of(survey, item, wing)
    }
  }

  found
}

fn collision_runs_of(survey: Survey, item: Item, wing: Wing) -> List<CollisionRun> {
  proved require survey.design.items.has(item)
  claim every it: CollisionRun {
    result.has(it) == (it.item == item and it.wing == wing and is_collision_run(survey.design, it))
  }

  claim result.all_distinct(it => it)

  colliding = survey.sweep.colliding_degrees(Mount(survey.design.body, item).solids(), wing)
  colliding.runs().map(run => CollisionRun { item, wing, run })
}
