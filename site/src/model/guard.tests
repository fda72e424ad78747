import json
import ../geometry/drawn { Dice }
import ../helpers/designs { conflicts_of, design_of, random_turning_design }
import ../helpers/items { jet, kept_out }
import ./body { Spot }
import ./item { Aim }
import ./keep_outs { KeepOuts }
import ./plain_satellite { is_plainly_kept_out }

fn guarded(item: Item, guard: Guard) -> Text {
  var satellite = design_of([item])
  keep_out_of_wings(edit satellite, item.id, guard)
  satellite.items[0].keep_outs.runs.map(run => run.label()).join(", ")
}

test "the guard goes round through 179° and 0°, and round degrees that are already kept out" {
  expect guarded(jet, 0) == "138° to 173°" and guarded(jet, 10) == "0° to 3°, 128° to 179°"
  expect guarded(Item { ..jet, keep_outs: kept_out([(60, 70), (138, 173)]) }, 6)
    == "60° to 70°, 132° to 179°"
  mirrored = Item { ..jet, spot: Spot { ..jet.spot, up: -250 } }
  expect guarded(mirrored, 10) == "0° to 52°, 177° to 179°"
}

test "it's refused if it would add nothing, or leave nothing" {
  expect guarded(Item { ..jet, aim: Aim {} }, 30) fails Refusal.no_wing_in_cone
  expect guarded(
    Item { ..jet, keep_outs: kept_out([(133, 178)]) },
    5,
  ) fails Refusal.already_kept_out
  expect guarded(Item { ..jet, keep_outs: kept_out([(179, 132)]) }, 5) fails Refusal.all_kept_out
}

// Any other edit would bring such an item in from the edge, and its cone with it.
test "an item that a file has hanging over its face's edge stays there, clear of the wings" {
  text = json.encode(design_of([jet]))
    .replace(`"up":250`, `"up":400`)
    .replace(`"right":400`, `"right":500`)
  var satellite = json.decode<Design>(text)
  satellite.set_wings(wings.Wings { ..satellite.wings, panel_width: 1500 })
  keep_out_of_wings(edit satellite, jet.id, 0)
  expect satellite.items[0].spot.right == 500 and wing_hits(satellite, jet.id).is_empty()
}

test "just the degrees of a cone's runs on the wings are added, with their guard" (
  seed: u32,
  is_round: Bool,
  guard: Guard,
) {
  set_time_limit(5m)
  var dice = Dice(seed, is_round)
  (start, spans) = random_turning_design(edit dice)
  source = start.items[0]
  if not source.has_cone() { return }

  var always_on = copy start
  var wanted = List.filled_by(180, angle => is_plainly_kept_out(spans, angle))
  always_on.update(Item { ..source, keep_outs: KeepOuts() })
  for angle in wing_hits(always_on, source.id) {
    for step in -guard..=guard { wanted[(angle + step + 180) % 180] = true }
  }

  var after = copy start
  keep_out_of_wings(edit after, source.id, guard) catch refusal {
    expect after == start and (refusal == :all_kept_out) == not wanted.has(false)
    if refusal == :all_kept_out { return }
  }

  expect List.filled_by(180, angle => after.items[0].keep_outs.has(angle)) == wanted
  expect wing_hits(after, source.id).is_empty()
}

// The degrees at which the conflicts have a wing in this item's cone.
fn wing_hits(satellite: Design, id: u32) -> List<Int> {
  found = conflicts_of(satellite)
    .filter(it => it.source.id == id and it.problem != :collision and it.obstacle is :wing(_))
  List.filled_by(180, angle => angle).filter(angle => found.any(it => it.covers(:deployed(angle))))
}
