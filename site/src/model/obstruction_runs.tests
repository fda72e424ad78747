import ../geometry/drawn { Dice }
import ../geometry/plain { cone_sliver, is_right, most_shared }
import ../helpers/designs { conflicts_of, design_of, random_turning_design }
import ../helpers/items { jet, kept_out, star_camera }
import ./body { Body, Spot }
import ./conflicts { depth_text }
import ./plain_satellite { PlainItem, is_plainly_kept_out, plain_solids }
import ./sweep { Sweep }
import ./wings { Wings }

fn depths_found(item: Item) -> List<Text> {
  conflicts_of(design_of([item])).flat_map(it => it.cases.map(case => {
    "{it.obstacle.label()}: {case.phase.label()} by {depth_text(case.depth else 0.0)}"
  }))
}

test "a wing is found in a cone between the listed angles, unless those degrees are kept out" {
  expect depths_found(jet) == ["+Y wing: Turning 138° to 173° by 1.8°"]
  expect depths_found(Item { ..jet, way: :ticked }).is_empty()
  expect depths_found(Item { ..jet, keep_outs: kept_out([(138, 173)]) }).is_empty()
  expect depths_found(Item { ..jet, keep_outs: kept_out([(139, 172)]) })
      .map(it => it.cut_text(" by").0)
    == ["+Y wing: Turning 138°", "+Y wing: Turning 173°"]
}

test "the body is in a cone at each degree where that operates" {
  skimming = Item {
    ..star_camera,
    spot: Spot { face: :plus_z },
    way: :whole_turn,
    keep_outs: kept_out([(170, 100), (130, 140)]),
  }

  expect depths_found(skimming) == [
    "Body: Folded by 25.0°",
    "Body: Turning 101° to 129° by 25.0°",
    "Body: Turning 141° to 169° by 25.0°",
  ]
}

test "a cone's runs are just the degrees at which it's on and a plain part is in a plain cone" (
  seed: u32,
  is_round: Bool,
) {
  set_time_limit(5m)
  var dice = Dice(seed, is_round)
  (satellite, spans) = random_turning_design(edit dice)
  found = conflicts_of(satellite).filter(it => it.problem != :collision)
  all_parts =
    satellite.items.map(it => Part.equipment(it)) + [:wing(:plus_y), :wing(:minus_y), :body]
  for i, source in satellite.items {
    beam = PlainItem(satellite.body, source).beam
    for j, obstacle in all_parts {
      runs = found.filter(it => (it.source, it.obstacle) == (source, obstacle)).flat_map(it => {
        it.cases.filter_map(case => if case.phase is :turning(run) { run } else { none })
      })

      for k in 1..runs.size { expect runs[k - 1].last + 1 < runs[k].first }
      is_checked = i != j and i < 2 and source.kind != :box
      var shared = 0.0
      for angle in 0..180 {
        if is_checked and (angle == 0 or obstacle is :wing(_)) {
          shared = most_shared([beam], plain_solids(satellite, obstacle, :deployed(angle)))
        }

        in_cone = if is_plainly_kept_out(spans, angle) { 0.0 } else { shared }
        expect is_right(runs.any(run => run.first <= angle <= run.last), in_cone, cone_sliver)
      }
    }
  }
}

test "a run's depth and deepest degree are those that ticking each of its degrees would give" (
  seed: u32,
  is_round: Bool,
) {
  set_time_limit(5m)
  var dice = Dice(seed, is_round)
  satellite = random_turning_design(edit dice).0
  swept = Sweep(satellite.body, satellite.wings)
  cached = Survey(satellite, swept, []).scans()
  survey = Survey(satellite, swept, cached)
  for it in find_obstruction_runs(survey) {
    angles = List.filled_by(it.run.last - it.run.first + 1, i => it.run.first + i)
    depths = angles.map(angle => it.at(angle).depth(satellite))
    greatest = depths.max() else panic("a run has a degree")
    expect it.depth(survey) == greatest
    expect it.deepest_angle(survey) - it.run.first
      == depths.find_where(depth => depth.to_fixed(3) == greatest.to_fixed(3))
  }
}

test "a scan isn't used again once its item or a size has changed" {
  before = design_of([jet])
  cached = Survey(before, Sweep(before.body, before.wings), []).scans()
  var after = copy before
  match each(0..4) {
    0 => after.update(Item { ..jet, half_angle: 6 })
    1 => after.update(Item { ..jet, keep_outs: kept_out([(150, 150)]) })
    2 => after.resize(Body { ..before.body, x: 900 })
    else => after.set_wings(Wings { ..before.wings, panel_width: 1000 })
  }

  swept = Sweep(after.body, after.wings)
  runs = find_obstruction_runs(Survey(after, swept, cached)).map(it => it.run)
  expect runs == find_obstruction_runs(Survey(after, swept, [])).map(it => it.run)
  expect runs != [Run { first: 138, last: 173 }]
}
