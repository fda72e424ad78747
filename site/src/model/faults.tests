import ../geometry/drawn { Dice }
import ../geometry/plain { collision_sliver, cone_sliver, is_right, most_shared }
import ../helpers/designs { random_design }
import ./plain_satellite { PlainItem, plain_solids }
import ./sweep { Sweep }

test "a random satellite has just the faults that a plain one has" (seed: u32, is_round: Bool) {
  var dice = Dice(seed, is_round)
  satellite = random_design(edit dice)
  swept = Sweep(satellite.body, satellite.wings)
  found = find_faults(Survey(satellite, swept, []))
  all_parts =
    satellite.items.map(it => Part.equipment(it)) + [:wing(:plus_y), :wing(:minus_y), :body]
  for pose in satellite.poses() {
    for i, source in satellite.items {
      own = PlainItem(satellite.body, source)
      for j, obstacle in all_parts {
        shapes = plain_solids(satellite, obstacle, pose)
        between = found.filter(
          it => (it.source, it.obstacle) == (source, obstacle) and it.phase == :at(pose)
        )
        is_checked = i != j and source.kind != :box and source.operates.has(pose)
        in_cone = if is_checked { most_shared([own.beam], shapes) } else { 0.0 }
        expect is_right(between.any(it => it.problem != :collision), in_cone, cone_sliver)
        overlap = if i < j { most_shared(own.solids, shapes) } else { 0.0 }
        expect is_right(between.any(it => it.problem == :collision), overlap, collision_sliver)
      }
    }
  }
}
